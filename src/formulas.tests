import json
import server/scenarios { anonymous }
import ./samples { plain_formulas }
import ./scenes { log_in, put_formulas, with_server }

test "staff supply the formulas, and anyone can read them" with scenarios {
  with_server(() => {
    expect anonymous().get("/formulas").status() == 404
    expect put_formulas(log_in("chief"), plain_formulas()).status() == 200
    expect anonymous().get("/formulas").body == json.encode(plain_formulas())
  })
}

test "a formula that can't be read, or has no value at an epicenter, is refused" with scenarios {
  with_server(() => {
    chief = log_in("chief")
    unread = put_formulas(chief, Formulas { ..plain_formulas(), travel_seconds: "felt / 4" })
    expect unread.status() == 400 and unread.text_at("field") == "travel_seconds"
    expect unread.text_at("message") == "column 1: felt isn't one of magnitude, depth, distance"

    endless =
      put_formulas(chief, Formulas { ..plain_formulas(), expected_strength: "ln(distance)" })
    expect endless.status() == 400 and endless.contains("distance 0")
    expect anonymous().get("/formulas").status() == 404
  })
}
