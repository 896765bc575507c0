import server/scenarios { wait }
import ./catalog
import ./formulas
import ./matching { Formulas }
import ./samples {
  add_report, empty_state, finish_sweeps, is_sweeping, place_at, plain_formulas, second, source_at,
}
import ./scenes { fate_of, merge_quake, open_for_reports, put_formulas, put_quake, put_town }
import ./scenes { report, sign_up, with_server, withdraw_quake }
import ./state { Town }
import ./towns

test "a report follows the list as it changes" with scenarios {
  with_server(() => {
    (chief, ann, now) = (open_for_reports(), sign_up("ann"), Clock.now())
    id = report(ann, "norcia", now, 4)
    expect fate_of(ann, id) == "unexplained"

    _ = put_quake(chief, "a", now - 30s, 4)
    expect fate_of(ann, id) == "counted a"
    _ = put_quake(chief, "b", now - 10s, 4)
    expect fate_of(ann, id) == "counted b"
    _ = put_quake(chief, "b", now - 3h, 4)
    expect fate_of(ann, id) == "counted a"
    _ = put_quake(chief, "b", now - 5s, 4)
    expect fate_of(ann, id) == "counted b"
    _ = merge_quake(chief, "b", into: "a")
    expect fate_of(ann, id) == "counted a"
    _ = withdraw_quake(chief, "a")
    expect fate_of(ann, id) == "unexplained"
  })
}

test "a revision or a merge never gives a report to what began after it was posted" with scenarios {
  with_server(() => {
    (chief, ann, now) = (open_for_reports(), sign_up("ann"), Clock.now())
    wait(1s)
    id = report(ann, "norcia", now, 4)
    _ = put_quake(chief, "a", now, 4)
    wait(1m)
    _ = put_quake(chief, "later", now + 5s, 4)
    expect fate_of(ann, id) == "counted a"

    _ = if each(true, false) {
      put_quake(chief, "a", now + 5s, 4)
    } else {
      merge_quake(chief, "a", "later")
    }

    expect fate_of(ann, id) == "unexplained"
  })
}

test "a resident who counted for two duplicates counts once when they're merged" with scenarios {
  with_server(() => {
    (chief, ann, now) = (open_for_reports(), sign_up("ann"), Clock.now())
    _ = put_quake(chief, "a", now - 20s, 4)
    _ = put_quake(chief, "b", now, 4)
    ids = [report(ann, "norcia", now - 20s, 4), report(ann, "norcia", now, 4)]
    expect ids.map(id => fate_of(ann, id)) == ["counted a", "counted b"]
    _ = merge_quake(chief, "a", into: "b")
    expect ids.map(id => fate_of(ann, id)) == ["repeat b", "counted b"]
  })
}

test "old reports follow new formulas, and a town that's moved" with scenarios {
  with_server(() => {
    (chief, ann, now) = (open_for_reports(), sign_up("ann"), Clock.now())
    _ = put_quake(chief, "a", now - 5m, 4)
    id = report(ann, "milan", now - 5m, 4)
    _ = put_town(chief, "milan", 0.0)
    expect fate_of(ann, id) == "counted a"
    _ = put_formulas(chief, Formulas { ..plain_formulas(), travel_seconds: "100" })
    expect fate_of(ann, id) == "unexplained"
  })
}

fn linked_to(state: State, quake: Str) -> Int {
  state.reports.all().values().count(it => state.current_link(it)?.quake == some(copy quake))
}

test "a crowd is swept in batches, but a withdrawal frees all of it at once" {
  var state = empty_state()
  for i in 0..4_500 { _ = add_report(edit state, "{i}") }
  catalog.list(edit state, "a", source_at(0, 4), second(9))
  expect 0 < linked_to(state, "a") < 4_500
  catalog.list(edit state, "b", source_at(-20, 4), second(9))
  finish_sweeps(edit state)
  expect linked_to(state, "a") == 4_500

  catalog.withdraw(edit state, "a", second(9))
  expect linked_to(state, "a") == 0 and linked_to(state, "b") < 4_500
  finish_sweeps(edit state)
  expect linked_to(state, "b") == 4_500
}

// A crowd has just felt "main", and it takes about 20 batches to match them all.
const small_batch = 200

fn state_with_crowd() -> State {
  var state = empty_state()
  for i in 0..300 { _ = add_report(edit state, "{i}", felt: i / 10, posted: 30) }
  catalog.list(edit state, "main", source_at(0, 4), second(999), small_batch)
  state
}

fn list_aftershock(edit state: State, number: Int) {
  source = source_at(100 + number, 2)
  catalog.list(edit state, "after{number}", source, second(999), small_batch)
}

// Does a batch of the sweep that's due first, as the job does. Returns false if there's none.
fn do_batch(edit state: State) -> Bool {
  period = state.sweeps.all().to_list().min_by(it => it.1.due)?.0 else return false
  advance(edit state, period, second(999), small_batch)
  true
}

fn batches_left(edit state: State) -> Int {
  var count = 0
  while do_batch(edit state) { count += 1 }
  count
}

test "a run of aftershocks doesn't have a crowd matched again for each of them" {
  var state = state_with_crowd()
  for number in 0..20 { list_aftershock(edit state, number) }
  backlog = batches_left(edit state)
  expect linked_to(state, "main") == 300

  everything(edit state, second(999), small_batch)
  one_pass = batches_left(edit state)
  expect backlog <= 3 * one_pass
}

test "the last of a crowd is reached, though an aftershock comes after every batch" {
  var state = state_with_crowd()
  for number in 0..50 {
    list_aftershock(edit state, number)
    for period in state.sweeps.all().keys() {
      advance(edit state, period, second(999), small_batch)
    }
  }

  expect is_sweeping(state) and linked_to(state, "main") == 300
}

test "the last of a crowd is reached, though its earthquake is revised after every batch" {
  var state = state_with_crowd()
  for number in 0..50 {
    catalog.list(edit state, "main", source_at(0, 4, F64(number) / 1e4), second(999), small_batch)
    _ = do_batch(edit state)
  }

  expect state.witnesses.has(("299", "main"))
}

type Change = revision(Offset) | town_move | new_formulas
type Offset = Int where -3 <= it <= 3  // in steps of 5 minutes from "main"
type Round = List<Change> where 1 <= it.size <= 4

// Every report fits whatever is within the window.
fn easy_formulas(version: Int) -> Formulas {
  Formulas { ..plain_formulas(), mismatch: "0 * {version}" }
}

fn make_change(edit state: State, change: Change, number: Int) {
  (latitude, now) = (F64(number + 1) / 1e4, second(999))
  match change {
    :revision(offset) => {
      source = source_at(300 * offset, 4, latitude)
      catalog.list(edit state, "q{offset}", source, now, small_batch)
    }
    :town_move => {
      town = Town { name: "Norcia", center: place_at(latitude) }
      towns.save(edit state, "norcia", town, now, small_batch)
    }
    :new_formulas => formulas.save(edit state, easy_formulas(number + 1), now, small_batch)
  }
}

test "whatever changes keep coming, a rematch reaches every report" (round: Round) {
  set_time_limit(120s)
  var state = State { ..empty_state(), formulas: easy_formulas(0) }
  seconds_apart = each(0, 8)
  for i in 0..150 {
    _ = add_report(edit state, "{i}", felt: (i - 75) * seconds_apart, posted: 999)
  }

  // One pass takes about 15 batches.
  catalog.list(edit state, "main", source_at(0, 4), second(999), small_batch)
  for number in 0..40 {
    make_change(edit state, round[number % round.size], number)
    _ = do_batch(edit state)
  }

  for i in 0..150 { expect state.witnesses.count_under("{i}") > 0 }
}

// A day's window has this many aftershocks, 100 seconds apart, and three reports of each.
const aftershocks = 100

fn state_with_aftershocks() -> State {
  var state = empty_state()
  state.formulas = Formulas { ..plain_formulas(), window_seconds: 86_400 }
  for i in 0..aftershocks {
    catalog.list(edit state, "q{i}", source_at(100 * i, 4), second(10_000))
  }

  for i in 0..3 * aftershocks {
    _ = add_report(edit state, "{i % 3}", felt: 100 * (i / 3) + i % 3, posted: 10_000)
  }

  state
}

type Number = Int where 0 <= it < aftershocks
type ListChange = added | revised | moved | merged | withdrawn
type ListChanges = List<(ListChange, Number)> where 1 <= it.size <= 4

fn change_list(edit state: State, change: ListChange, number: Int, now: Moment) {
  id = "q{number}"
  if state.quake(id).standing is not :listed { return }
  match change {
    :added =>
      catalog.list(edit state, "new{number}", source_at(100 * number + 2, 4), now, small_batch)
    :revised => catalog.list(edit state, id, source_at(100 * number, 5), now, small_batch)
    :moved => catalog.list(edit state, id, source_at(9_902 - 100 * number, 4), now, small_batch)
    :merged => {
      catalog.list(edit state, "kept", source_at(100 * number, 4), now, small_batch)
      catalog.merge(edit state, id, into: "kept", now, small_batch)
    }
    :withdrawn => catalog.withdraw(edit state, id, now, small_batch)
  }
}

test "a rematch for a few earthquakes doesn't try all the others again, and ends as if it had" (
  changes: ListChanges,
) {
  set_time_limit(120s)
  var state = state_with_aftershocks()
  for i, (change, number) in changes { change_list(edit state, change, number, second(20_000 + i)) }
  backlog = batches_left(edit state)
  reports = state.reports.all().to_list()

  everything(edit state, second(30_000), small_batch)
  full_pass = batches_left(edit state)
  expect state.reports.all().to_list() == reports
  expect 2 * backlog <= full_pass
}

test "a tie with an earthquake that's listed later goes to the earlier, and then by id" {
  var state = state_with_crowd()
  finish_sweeps(edit state)
  (id, began, wins) = each(("a", 0, true), ("z", 0, false), ("z", -1, true), ("a", 1, false))
  formulas.save(edit state, easy_formulas(0), second(1_000))
  catalog.list(edit state, id, source_at(began, 4), second(1_001))
  expect linked_to(state, if wins { id } else { "main" }) == 300
}

test "a sweep that an older release saved tries every earthquake" {
  var state = state_with_crowd()
  _ = state.quakes.update("main", it => it.changed_at = Moment.epoch())
  for period in state.sweeps.all().keys() {
    _ = state.sweeps.update(period, it => it.plan.scope = :changed_since(Moment.epoch()))
  }

  finish_sweeps(edit state)
  expect linked_to(state, "main") == 300
}
