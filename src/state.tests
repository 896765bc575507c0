// These tests break each rule in `State.rules` on purpose. The routes never do, so nothing else
// would notice if a rule were weakened or removed.
import ./samples { plain_formulas, source_at }

const norcia = Town { name: "Norcia", center: Point { latitude: 42.8, longitude: 13.1 } }

fn sample_state() -> State {
  var state = State {}
  state.quakes.put("a", Quake { source: source_at(0, 4) })
  state.quakes.put("gone", Quake { source: source_at(0, 4), standing: :withdrawn, revision: 2 })
  state
}

fn edit_quake(edit state: State, id: Str, make_edit: fn(edit Quake)) {
  expect state.quakes.update(id, make_edit)
}

// Returns the rule that `user` would break by making this edit, or "" if it's allowed.
fn broken_by(user: Str, make_edit: fn(edit State)) -> Text {
  before = sample_state()
  role = if user == "chief" { staff_role } else { 0 }
  var after = copy before, tx = saved_state.fake_tx(user, Moment.epoch(), role)
  make_edit(edit after)
  saved_state.run_rules(before, after, edit tx)
  if tx.broken_rule is some(rule) { "{rule.text()}" } else { "" }
}

test "only staff change what's official" {
  rule = "only staff change what's official"
  expect broken_by("chief", state => state.towns.put("norcia", norcia)) == ""
  expect broken_by("ann", state => state.towns.put("norcia", norcia)) == rule
  expect broken_by("ann", state => state.formulas = plain_formulas()) == rule
  expect broken_by("ann", state => state.quakes.put("b", Quake { source: source_at(0, 4) })) == rule
}

test "an earthquake changes only by a revision, and only while listed" {
  rule = "an earthquake changes only by a revision, and only while listed"
  revised = Quake { source: source_at(9, 4), revision: 3 }
  expect broken_by("chief", state => state.quakes.put("a", revised)) == ""
  expect broken_by("chief", state => state.quakes.put("gone", revised)) == rule
  expect broken_by("chief", state => state.quakes.remove("a")) == rule
  expect broken_by("chief", state => edit_quake(edit state, "a", it => it.source = revised.source))
    == rule
  expect broken_by("chief", state => edit_quake(edit state, "a", it => it.standing = :withdrawn))
    == rule
}
