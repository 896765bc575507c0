import runtime
import tasks
import server/scenarios { kill, start, stored_rows, TestClient, wait }
import ./scenes { follower, notices_of, post_report, set_early_word, sign_up, withdraw_quake }
import ./valley { report_all, threads_in, threads_of_a, Valley, with_valley }

with scenarios

// Fan follows just "a". Gus follows "a" with early word off, and "far" with it on.
fn with_gus(scene: fn(Valley, TestClient)) {
  with_valley(valley => {
    gus = sign_up("gus")
    expect valley.fan.delete("/follows/far").status() == 204
    expect set_early_word(gus, "a", false).status() == 204
    expect gus.put("/follows/far", "").status() == 204
    scene(valley, gus)
  })
}

fn three_report(valley: Valley, later: Duration = 0s, town: Str = "a") {
  report_all([valley.ann, valley.bob, valley.cy], valley.t + later, town: town)
}

fn off_for(resident: TestClient) -> Text { resident.get("/follows").json_at("early_word_off") }

test "a follow keeps its setting until it's changed, or the follow ends" {
  with_gus((valley, gus) => {
    chosen = `{"towns":["a","far"],"early_word_off":["a"]}`
    expect gus.get("/follows").body == chosen
    expect valley.fan.get("/follows").body == `{"towns":["a"],"early_word_off":[]}`
    for body in ["", `{}`] { expect gus.put("/follows/a", body).status() == 204 }
    expect gus.put("/follows/a", `{"early_word": "no"}`).status() == 400
    expect gus.get("/follows").body == chosen

    kill()
    start([])
    expect gus.get("/follows").body == chosen
    expect gus.delete("/follows/a").status() == 204
    expect off_for(gus) == "[]"
    expect gus.put("/follows/a", "").status() == 204
    expect gus.get("/follows").body == `{"towns":["a","far"],"early_word_off":[]}`
  })
}

test "a setting that isn't true or false is refused, and starts no follow" {
  with_gus((_, gus) => {
    before = gus.get("/follows").body
    for body in [`{"early_word":null}`, `{"early_word":0}`, `{"earlyword":false}`, "false", `{`] {
      for town in ["a", "b", "far"] { expect gus.put("/follows/{town}", body).status() == 400 }
    }

    expect set_early_word(gus, "atlantis", false).status() == 404
    expect gus.get("/follows").body == before
  })
}

test "each town is listed once and in order, however its setting has changed" {
  with_gus((valley, gus) => {
    three_report(valley)
    for (town, is_on) in [("far", false), ("a", true), ("b", true), ("a", false)] {
      expect set_early_word(gus, town, is_on).status() == 204
    }

    expect gus.get("/follows").body == `{"towns":["a","b","far"],"early_word_off":["a","far"]}`
  })
}

test "in a full store, early word can be turned off but not on" {
  with_gus((valley, gus) => {
    three_report(valley)
    runtime.simulate_memory_shortage(true)
    rows = stored_rows().size
    expect set_early_word(gus, "a", true).status() == 507
    expect set_early_word(gus, "b", false).status() == 507
    for (town, is_on) in [("a", false), ("far", true), ("far", false)] {
      expect set_early_word(gus, town, is_on).status() == 204
    }

    expect off_for(gus) == `["a","far"]` and stored_rows().size == rows
  })
}

test "with it off, a town's thread comes and goes unseen" {
  with_gus((valley, gus) => {
    fan = valley.fan
    for town in ["a", "far"] { three_report(valley, town: town) }
    expect notices_of(fan) == ["unconfirmed in a"] and notices_of(gus) == ["unconfirmed in far"]
    expect threads_of_a(fan) == ["unconfirmed 3 4.0"] and threads_of_a(gus) == []

    _ = valley.retract(fan.get("/notices").text_at("items.0.tremor"))
    expect notices_of(fan) == ["unconfirmed in a", "retracted in a"]
    expect notices_of(gus) == ["unconfirmed in far"] and threads_of_a(gus) == []
  })
}

test "with it off, the thread that a confirmation opens still arrives" {
  with_gus((valley, gus) => {
    three_report(valley)
    valley.list_q()
    wait(10s)
    early = notices_of(valley.fan)
    expect early.sorted() == ["confirmed q", "opened q", "unconfirmed in a"]
    first = gus.get("/notices?limit=1")
    expect first.json_at("items.0.picture").ends_with(`"residents":3,"average_strength":4.0}`)
    expect notices_of(gus) == ["opened q"] and first.json_at("has_more") == "false"
    for reader in [valley.fan, gus] { expect threads_of_a(reader) == ["q 3 4.0"] }

    _ = withdraw_quake(valley.chief, "q")
    expect notices_of(valley.fan) == early + ["withdrawn q"]
    expect notices_of(gus) == ["opened q", "withdrawn q"]
  })
}

test "turning it on brings later notices, and no earlier one" {
  with_gus((valley, gus) => {
    three_report(valley)
    expect set_early_word(gus, "a", true).status() == 204
    expect threads_of_a(gus) == ["unconfirmed 3 4.0"] and notices_of(gus) == []

    report_all([valley.dee], valley.t, 8)
    wait(31s)
    correction = gus.get("/notices")
    expect correction.json_at("items.0.was").ends_with(`"residents":3,"average_strength":4.0}`)
    expect correction.json_at("items.0.picture").ends_with(`"residents":4,"average_strength":5.0}`)
    expect valley.fan.get("/notices").json_at("items.1") == correction.json_at("items.0")

    _ = valley.retract(correction.text_at("items.0.tremor"))
    expect notices_of(gus) == ["unconfirmed in a", "retracted in a"]
    expect notices_of(valley.fan) == ["unconfirmed in a"] + notices_of(gus)
  })
}

test "a follow that begins with it off is told nothing of a thread that's open" {
  with_gus((valley, _) => {
    (chief, eve) = (valley.chief, sign_up("eve"))
    three_report(valley)
    for reader in [eve, chief] {
      expect set_early_word(reader, "a", false).status() == 204
      expect threads_of_a(reader) == []
    }

    expect threads_in(chief.get("/tremors")) == ["unconfirmed 3 4.0"]
    valley.list_q()
    wait(10s)
    expect notices_of(eve) == ["opened q"]
  })
}

test "whoever was told of a thread hears how it ends, though they've turned early word off" {
  with_gus((valley, _) => {
    (fan, is_confirmed) = (valley.fan, each(false, true))
    three_report(valley)
    expect set_early_word(fan, "a", false).status() == 204
    report_all([valley.dee], valley.t, 8)
    wait(31s)
    three_report(valley, later: -20m)
    expect notices_of(fan) == ["unconfirmed in a"] and threads_of_a(fan) == []

    if is_confirmed {
      _ = fan.delete("/follows/a")
      valley.list_q()
      wait(10s)
      _ = withdraw_quake(valley.chief, "q")
    }

    for _ in 0..valley.chief.get("/tremors").int_at("items.size") {
      _ = valley.retract(valley.chief.get("/tremors").text_at("items.0.tremor.id"))
    }

    expect notices_of(fan)[1..].join(", ")
      == if is_confirmed { "confirmed q, withdrawn q" } else { "retracted in a" }
  })
}

test "so does whoever had it in their list for a moment, and just once" {
  with_gus((valley, gus) => {
    three_report(valley)
    eve = follower("eve", "a")
    expect set_early_word(eve, "a", false).status() == 204
    for is_on in [true, false, true, false] { _ = set_early_word(gus, "a", is_on) }
    _ = valley.retract(valley.fan.get("/notices").text_at("items.0.tremor"))
    for reader in [eve, gus] { expect notices_of(reader) == ["retracted in a"] }
  })
}

test "a page of the list is filled with the threads that its reader sees" {
  with_gus((valley, gus) => {
    valley.list_q()
    report_all([valley.ann], valley.t)
    wait(1s)
    three_report(valley, later: 400s)
    expect threads_in(valley.fan.get("/towns/a/threads?limit=1")) == ["unconfirmed 3 4.0"]
    expect threads_in(gus.get("/towns/a/threads?limit=1")) == ["q 1 4.0"]

    _ = valley.retract(valley.chief.get("/tremors").text_at("items.0.tremor.id"))
    expect threads_of_a(valley.fan) == ["retracted 0 null", "q 1 4.0"]
    expect threads_of_a(gus) == ["q 1 4.0"]
  })
}

test "threads that are left out call for no further page" {
  with_gus((valley, gus) => {
    three_report(valley, later: 400s)
    valley.list_q()
    report_all([valley.ann], valley.t)
    wait(1s)
    expect valley.fan.get("/towns/a/threads?limit=1").json_at("next") != "null"
    expect gus.get("/towns/a/threads?limit=1").json_at("next") == "null"
  })
}

test "whatever fails, changing the setting as a thread opens loses no official news" {
  set_time_limit(120s)
  with_gus((valley, gus) => {
    _ = set_early_word(gus, "a", true)
    report_all([valley.ann, valley.bob], valley.t)
    replies = simulate(() => tasks.map_index(2, i => {
      if i == 0 { return set_early_word(gus, "a", false) }
      post_report(valley.cy, "a", valley.t, 4)
    }))

    if replies[0].end is :status(204) { expect off_for(gus) == `["a"]` }
    valley.list_q()
    wait(1m)
    early = notices_of(gus).filter(it => it != "opened q")
    expect early.is_empty() or early == ["unconfirmed in a", "confirmed q"]
    expect notices_of(gus).size == early.size + 1
  })
}

test "a follow that's retried with its idempotency key runs again" {
  with_valley(valley => {
    retrying = valley.ann.with_header("idempotency-key", "k1")
    expect retrying.put("/follows/a", "").status() == 204
    expect valley.ann.delete("/follows/a").status() == 204
    expect retrying.put("/follows/a", "").status() == 204
    expect valley.ann.get("/follows").json_at("towns") == `["a"]`
  })
}
