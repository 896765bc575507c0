// These tests break each rule in `State.rules` on purpose. The routes never do, so nothing else
// would notice if a rule were weakened or removed.
import ./samples { plain_formulas }

const norcia = Town { name: "Norcia", center: Point { latitude: 42.8, longitude: 13.1 } }

// Returns the rule that `user` would break by making this edit, or "" if it's allowed.
fn broken_by(user: Str, make_edit: fn(edit State)) -> Text {
  before = State {}
  role = if user == "chief" { staff_role } else { 0 }
  var after = copy before, tx = saved_state.fake_tx(user, Moment.epoch(), role)
  make_edit(edit after)
  saved_state.run_rules(before, after, edit tx)
  if tx.broken_rule is some(rule) { "{rule.text()}" } else { "" }
}

test "only staff change the setup" {
  rule = "only staff change the setup"
  expect broken_by("chief", state => state.towns.put("norcia", norcia)) == ""
  expect broken_by("ann", state => state.towns.put("norcia", norcia)) == rule
  expect broken_by("ann", state => state.formulas = plain_formulas()) == rule
}
