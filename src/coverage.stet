// Which of a town's reports an unconfirmed thread covers.
//
// A thread's period is fixed when it opens, and leaves out what earlier ones cover. So no report
// has to record its thread, and none can have two.
import ./state { Period, State, Tremor }

const reach = 5m

// The thread that covers what was felt in a town at that time, even if it has ended.
pub fn thread_at(state: State, town: Str, time: Moment) -> (Text, Tremor)? {
  begun = state.tremors.all_by(it => it.by_start).under(town).through((town, time))
  (id, tremor) = try begun.reversed().limit(1).to_list().first()
  if time <= tremor.covers.1 { (id, tremor) } else { none }
}

// What a new thread would cover, or none if its own time is covered already.
pub fn uncovered_around(state: State, town: Str, time: Moment) -> Period? {
  if thread_at(state, town, time) is not none { return none }

  var first = time - reach, last = time + reach
  nearby = state.tremors.all_by(it => it.by_start).from((town, first - reach * 2))
  for other in nearby.through((town, last)).values() {
    if other.covers.1 < time { first = max(first, other.covers.1 + 1us) }
    if other.covers.0 > time { last = min(last, other.covers.0 - 1us) }
  }

  (first, last)
}

// The ids of a town's threads whose own `felt_at` is in the period.
pub fn threads_felt_in(state: State, town: Str, felt: Period) -> List<Text> {
  nearby = state.tremors.all_by(it => it.by_start).from((town, felt.0 - reach))
  nearby.through((town, felt.1))
    .to_list()
    .filter(((_, tremor)) => felt.0 <= tremor.told.felt_at <= felt.1)
    .map(it => it.0)
}
