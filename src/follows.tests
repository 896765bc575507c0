// The numbered cases are those of the ticket that let followers turn early word off.
import runtime
import server/scenarios { kill, start, stored_rows, TestClient, wait }
import ./scenes { set_early_word, sign_up }
import ./valley { report_all, threads_in, threads_of_a, Valley, with_valley }

with scenarios

// Fan follows just "a". Gus follows "a" with early word off, and "far" with it on.
fn with_gus(scene: fn(Valley, TestClient)) {
  with_valley(valley => {
    gus = sign_up("gus")
    expect valley.fan.delete("/follows/far").status() == 204
    expect set_early_word(gus, "a", false).status() == 204
    expect gus.put("/follows/far", "").status() == 204
    scene(valley, gus)
  })
}

fn three_report(valley: Valley, later: Duration = 0s, town: Str = "a") {
  report_all([valley.ann, valley.bob, valley.cy], valley.t + later, town: town)
}

fn off_for(resident: TestClient) -> Text { resident.get("/follows").json_at("early_word_off") }

test "case 1: a follow keeps its setting until it's changed, or the follow ends" {
  with_gus((valley, gus) => {
    chosen = `{"towns":["a","far"],"early_word_off":["a"]}`
    expect gus.get("/follows").body == chosen
    expect valley.fan.get("/follows").body == `{"towns":["a"],"early_word_off":[]}`
    for body in ["", `{}`] { expect gus.put("/follows/a", body).status() == 204 }
    expect gus.put("/follows/a", `{"early_word": "no"}`).status() == 400
    expect gus.get("/follows").body == chosen

    kill()
    start([])
    expect gus.get("/follows").body == chosen
    expect gus.delete("/follows/a").status() == 204
    expect off_for(gus) == "[]"
    expect gus.put("/follows/a", "").status() == 204
    expect gus.get("/follows").body == `{"towns":["a","far"],"early_word_off":[]}`
  })
}

test "a setting that isn't true or false is refused, and starts no follow" {
  with_gus((_, gus) => {
    before = gus.get("/follows").body
    for body in [`{"early_word":null}`, `{"early_word":0}`, `{"earlyword":false}`, "false", `{`] {
      for town in ["a", "b", "far"] { expect gus.put("/follows/{town}", body).status() == 400 }
    }

    expect set_early_word(gus, "atlantis", false).status() == 404
    expect gus.get("/follows").body == before
  })
}

test "each town is listed once and in order, however its setting has changed" {
  with_gus((valley, gus) => {
    three_report(valley)
    for (town, is_on) in [("far", false), ("a", true), ("b", true), ("a", false)] {
      expect set_early_word(gus, town, is_on).status() == 204
    }

    expect gus.get("/follows").body == `{"towns":["a","b","far"],"early_word_off":["a","far"]}`
  })
}

test "in a full store, early word can be turned off but not on" {
  with_gus((valley, gus) => {
    three_report(valley)
    runtime.simulate_memory_shortage(true)
    rows = stored_rows().size
    expect set_early_word(gus, "a", true).status() == 507
    expect set_early_word(gus, "b", false).status() == 507
    for (town, is_on) in [("a", false), ("far", true), ("far", false)] {
      expect set_early_word(gus, town, is_on).status() == 204
    }

    expect off_for(gus) == `["a","far"]` and stored_rows().size == rows
  })
}

test "case 6: a page of the list is filled with the threads that its reader sees" {
  with_gus((valley, gus) => {
    valley.list_q()
    report_all([valley.ann], valley.t)
    wait(1s)
    three_report(valley, later: 400s)
    expect threads_in(valley.fan.get("/towns/a/threads?limit=1")) == ["unconfirmed 3 4.0"]
    expect threads_in(gus.get("/towns/a/threads?limit=1")) == ["q 1 4.0"]

    _ = valley.retract(valley.chief.get("/tremors").text_at("items.0.tremor.id"))
    expect threads_of_a(valley.fan) == ["retracted 0 null", "q 1 4.0"]
    expect threads_of_a(gus) == ["q 1 4.0"]
  })
}

test "threads that are left out call for no further page" {
  with_gus((valley, gus) => {
    three_report(valley, later: 400s)
    valley.list_q()
    report_all([valley.ann], valley.t)
    wait(1s)
    expect valley.fan.get("/towns/a/threads?limit=1").json_at("next") != "null"
    expect gus.get("/towns/a/threads?limit=1").json_at("next") == "null"
  })
}
