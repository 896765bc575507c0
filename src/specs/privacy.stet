// Proves that what a resident reads doesn't depend on anyone else's rows. Nothing calls this code.
import error
import ./told { is_for }
import ../reports
import ../state { Follow, FollowKey, Report, ReportKey, State, Witness }
import ../threads

// A row that belongs to one resident, as it's to be saved. None or false removes it.
pub type Row = report(ReportKey, Report?) | follow(FollowKey, Follow?) | witness((Text, Text), Bool)

fn Row.owner(self) -> Text {
  match self {
    :report(key, _) => key.0
    :follow(key, _) => key.0
    :witness(key, _) => key.0
  }
}

fn Row.save(self, edit state: State) {
  match self {
    :report(key, some(report)) => state.reports.put(key, report)
    :report(key, none) => state.reports.remove(key)
    :follow(key, some(follow)) => state.follows.put(key, follow)
    :follow(key, none) => state.follows.remove(key)
    :witness(key, true) => state.witnesses.put(key, Witness {})
    :witness(key, false) => state.witnesses.remove(key)
  }
}

type Outcome<T> = replied(T) | refused(error.Error)

fn outcome<T>(reply: fn() -> T fails error.Error) -> Outcome<T> {
  :replied(reply() catch refusal { return :refused(refusal) })
}

// Asking for a report gets the same reply or refusal, whatever anyone else has.
pub fn report_is_own(edit state: State, resident: Str, id: Str, row: Row) -> ProofOnly<Bool>
    fails nothing {
  claim result

  if row.owner() == resident { return proof_only(true) }
  before = outcome(() => reports.find(state, resident, id))
  row.save(edit state)
  after = outcome(() => reports.find(state, resident, id))
  proof_only(identical(before, after))
}

// Which notices are a resident's doesn't depend on anyone else's rows either.
pub fn notices_are_own(edit state: State, resident: Str, number: Int, row: Row) -> ProofOnly<Bool>
    fails nothing {
  claim result

  if row.owner() == resident { return proof_only(true) }
  row.save(edit state)
  proof_only(is_for(old state, resident, number) == is_for(state, resident, number))
}

// A thread sums up everyone's reports, but says nothing of who follows, or whose reports it has
// had.
pub fn thread_hides_followers(
  edit state: State,
  resident: Str,
  town: Str,
  id: Str,
  row: Row,
) -> ProofOnly<Bool> fails nothing {
  claim result

  if row.owner() == resident or row is :report(_, _) { return proof_only(true) }
  before = outcome(() => threads.find(state, resident, town, id))
  row.save(edit state)
  after = outcome(() => threads.find(state, resident, town, id))
  proof_only(identical(before, after))
}

// Nor does an unconfirmed thread, in the town's list or in staff's.
pub fn tremor_hides_followers(edit state: State, id: Str, row: Row) -> ProofOnly<Bool>
    fails nothing {
  claim result

  if row is :report(_, _) { return proof_only(true) }
  before = threads.tremor_view_of(state, id)
  row.save(edit state)
  proof_only(identical(before, threads.tremor_view_of(state, id)))
}
