import ./assignment
import ./catalog
import ./formulas
import ./matching { Formulas }
import ./samples {
  add_report, empty_state, finish_sweeps, is_sweeping, plain_formulas, second, source_at,
}
import ./sweeps

// Runs the rechecks that are due, and describes the notices that they add.
fn publish(edit state: State, at: Int) -> List<Text> {
  earlier = state.latest_notice()
  for (key, waiting) in state.rechecks.all().to_list() {
    if waiting.due <= second(at) { recheck(edit state, key, second(at)) }
  }

  state.notices.all().after(earlier).values().map(notice => match notice.news {
    :opened(town, now) => "{notice.subject} in {town}: {now.residents}"
    :corrected(town, was, now) => "{notice.subject} in {town}: {was.residents} to {now.residents}"
    else => "{notice.subject} closed"
  })
}

fn state_with_quake() -> State {
  var state = empty_state()
  catalog.list(edit state, "a", source_at(0, 4), second(0))
  state
}

test "a thread opens once, in each town where a report counts" {
  var state = state_with_quake()
  expect publish(edit state, at: 0) == []
  for town in ["norcia", "visso", "milan"] { _ = add_report(edit state, "ann", town) }
  expect publish(edit state, at: 0) == ["a in norcia: 1"]
  _ = add_report(edit state, "bo")
  _ = add_report(edit state, "cy", "visso")
  expect publish(edit state, at: 60) == ["a in visso: 1"]
}

test "a correction waits for a quiet time, and small changes add up to one" {
  var state = state_with_quake()
  _ = add_report(edit state, "ann")
  _ = publish(edit state, at: 0)
  _ = add_report(edit state, "bo", strength: 6)
  expect publish(edit state, at: 29) == []
  expect publish(edit state, at: 30) == ["a in norcia: 1 to 2"]

  catalog.list(edit state, "a", source_at(0, 4.3), second(60))
  expect publish(edit state, at: 60) == []
  catalog.list(edit state, "a", source_at(0, 4.6), second(60))
  expect publish(edit state, at: 60) == ["a in norcia: 2 to 2"]
}

test "a thread is corrected however its last report goes" {
  var state = state_with_quake()
  only = add_report(edit state, "ann", "visso")
  _ = publish(edit state, at: 0)
  match each("removed", "revised", "outdone") {
    "removed" => assignment.remove_report(edit state, only)
    "revised" => catalog.list(edit state, "a", source_at(0, 4, 9.0), second(0))
    else => _ = add_report(edit state, "ann", "norcia")
  }

  expect publish(edit state, at: 60).has("a in visso: 1 to 0")
}

test "a small revision of a large earthquake corrects nothing, though its sweep takes a while" {
  var state = state_with_quake()
  for i in 0..4_500 { _ = add_report(edit state, "{i}") }
  _ = publish(edit state, at: 0)
  catalog.list(edit state, "a", source_at(-1, 4.1), second(60))
  expect is_sweeping(state) and publish(edit state, at: 60) == []
  finish_sweeps(edit state)
  expect publish(edit state, at: 70) == [] and state.rechecks.size() == 0
}

// This matches one report.
const tiny_batch = 1

// Norcia is owed a correction of "a". Then "big" is listed under Milan, where three have felt
// something, and its sweep has yet to end.
fn state_with_sweep(began: Int, felt: Int) -> State {
  var state = state_with_quake()
  for resident in ["x", "y", "z"] {
    _ = add_report(edit state, resident, "milan", felt, posted: 9_999)
  }

  _ = add_report(edit state, "ann")
  _ = publish(edit state, at: 0)
  catalog.list(edit state, "a", source_at(0, 4.5), second(60))
  catalog.list(edit state, "big", source_at(began, 4, 5.0), second(60), tiny_batch)
  state
}

test "a correction waits for an earthquake that's twice the window away, and no further" {
  seconds = each(1_200, 1_201)
  var state = state_with_sweep(began: seconds, felt: seconds - 600)
  expect is_sweeping(state)
  expect publish(edit state, at: 60).is_empty() == (seconds == 1_200)
}

test "a correction waits for the reports that a narrower window leaves out" {
  var state = state_with_quake()
  for (resident, felt) in [("ann", 0), ("bo", 30), ("cy", 30)] {
    _ = add_report(edit state, resident, felt: felt, posted: 30)
  }

  _ = publish(edit state, at: 30)
  catalog.list(edit state, "a", source_at(0, 4.5), second(60))
  narrower = Formulas { ..plain_formulas(), window_seconds: 10 }
  formulas.save(edit state, narrower, second(60), tiny_batch)
  expect publish(edit state, at: 60) == []
  finish_sweeps(edit state)
  expect publish(edit state, at: 61) == ["a in norcia: 3 to 1"]
}

test "an opening waits 10 seconds at most, though a revision has just freed the town's report" {
  var state = state_with_quake()
  _ = add_report(edit state, "ann")
  _ = add_report(edit state, "bo", "visso")
  var notices = List<Text>()
  for at in 0..=10 {
    catalog.list(edit state, "a", source_at(0, 4, F64(at + 1) / 1e4), second(at), tiny_batch)
    notices.append(publish(edit state, at))
    if at < 9 { expect notices == [] }
  }

  expect notices == ["a in norcia: 1", "a in visso: 0"]
  finish_sweeps(edit state)
  expect publish(edit state, at: 38) == [] and publish(edit state, at: 40) == ["a in visso: 0 to 1"]
}

test "no thread opens for a report that's removed while its opening waits" {
  var state = state_with_sweep(began: 0, felt: 0)
  only = add_report(edit state, "bo", "visso")
  expect publish(edit state, at: 60) == []
  assignment.remove_report(edit state, only)
  expect not publish(edit state, at: 99).any(it => it.contains("visso"))
}

test "a thread that a merge calls for goes to the last one kept, unless that's withdrawn first" {
  var state = state_with_quake()
  _ = add_report(edit state, "ann")
  _ = publish(edit state, at: 0)
  for id in ["b", "c"] {
    catalog.list(edit state, id, source_at(0, 4, 9.0), second(0))
  }

  catalog.merge(edit state, "a", into: "b", second(1))
  catalog.merge(edit state, "b", into: "c", second(1))
  is_withdrawn = each(false, true)
  if is_withdrawn { catalog.withdraw(edit state, "c", second(1)) }
  expect publish(edit state, at: 1).join(", ") == if is_withdrawn { "" } else { "c in norcia: 0" }
}

test "an opening's 10 seconds include the time that a sweep took to reach the town" {
  var state = empty_state()
  for (resident, town) in [("ann", "norcia"), ("bo", "visso"), ("cy", "visso")] {
    _ = add_report(edit state, resident, town)
  }

  catalog.list(edit state, "a", source_at(0, 4), second(0), tiny_batch)
  sweeps.advance(edit state, state.sweeps.all().keys()[0], second(8), tiny_batch)
  expect publish(edit state, at: 8) == []
  expect publish(edit state, at: 10) == ["a in norcia: 1", "a in visso: 1"]
}
