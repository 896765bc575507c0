// Which of a town's reports an unconfirmed thread covers.
//
// A thread's period is fixed when it opens, and leaves out what earlier ones cover. So no report
// has to record its thread, and none can have two.
import ./specs/covers
import ./state { Period, State, Tremor }

const reach = 5m

// The thread that covers what was felt in a town at that time, even if it has ended.
pub fn thread_at(state: State, town: Str, time: Moment) -> (Text, Tremor)? {
  claim if result is some((id, _)) { not covers.avoids(state, id, town, (time, time)) }

  begun = state.tremors.all_by(it => it.by_start).under(town).through((town, time))
  (id, tremor) = try begun.reversed().limit(1).to_list().first()
  if time <= tremor.covers.1 { (id, tremor) } else { none }
}

// What a new thread would cover, or none if its own time is covered already.
pub fn uncovered_around(state: State, town: Str, time: Moment) -> Period? {
  claim if result is some(free) { free.0 <= time <= free.1 and covers.is_short(free) }
  claim if covers.are_apart(state) and result is some(free) {
    every id: Text { covers.avoids(state, id, town, free) }
  }

  var first = time - reach, last = time + reach
  nearby = state.tremors.all_by(it => it.by_start).from((town, first - reach * 2))
  others = nearby.through((town, last)).to_list()
  for done, (_, other) in others {
    invariant time - reach <= first <= time <= last <= time + reach
    invariant every i in 0..done { others[i].1.covers.1 < first or last < others[i].1.covers.0 }

    if other.covers.1 < time {
      first = max(first, other.covers.1 + 1us)
    } else if other.covers.0 > time {
      last = min(last, other.covers.0 - 1us)
    } else {
      return none
    }
  }

  spec ids = others.map(row => row.0)
  prove every id: Text {
    if state.tremors.row(id) is some(tremor)
        and tremor.town == town
        and time - reach * 3 <= tremor.covers.0 <= time + reach {
      ids.has(id)
    }
  }

  (first, last)
}

// The ids of a town's threads whose own `felt_at` is in the period.
pub fn threads_felt_in(state: State, town: Str, felt: Period) -> List<Text> {
  nearby = state.tremors.all_by(it => it.by_start).from((town, felt.0 - reach))
  nearby.through((town, felt.1))
    .to_list()
    .filter(((_, tremor)) => felt.0 <= tremor.told.felt_at <= felt.1)
    .map(it => it.0)
}
