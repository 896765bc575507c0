import json
import runtime
import tasks
import server/scenarios { kill, start, TestClient, wait }
import ./catalog
import ./matching { Source, Strength }
import ./samples { add_report, empty_state, finish_sweeps, second, source_at }
import ./scenes { fate_of, follower, merge_quake, notices_of, put_quake, report, sign_up }
import ./scenes { withdraw_quake }
import ./state { News }
import ./valley { report_all, threads_in, threads_of_a, Valley, with_valley }

with scenarios

test "the third resident's report opens a thread, which outlasts a restart" {
  with_valley(valley => {
    Valley { chief, fan, ann, bob, cy, dee, t } = valley
    ids = [
      (ann, report(ann, "a", t, 3)),
      (ann, report(ann, "a", t + 5s, 5)),
      (bob, report(bob, "a", t + 10s, 4)),
      (dee, report(dee, "b", t + 10s, 4)),
    ]

    wait(1s)
    expect notices_of(fan) == []
    last = report(cy, "a", t + 20s, 4)
    expect notices_of(fan) == ["unconfirmed in a"]
    notices = fan.get("/notices")
    expect notices.json_at("items.0.picture")
      == `{"felt_at":` + json.encode(t + 20s) + `,"residents":3,"average_strength":4.3}`
    expect not notices.contains("quake") and not notices.contains(`"was"`)

    id = notices.text_at("items.0.tremor")
    thread = `"tremor":{"id":"`
      + id
      + `","felt_at":`
      + json.encode(t + 20s)
      + `,"status":"unconfirmed"},"residents":3,"average_strength":4.3,"strengths":`
      + `[{"strength":4,"residents":2},{"strength":5,"residents":1}],"is_updating":false}]`
    expect fan.get("/towns/a/threads").json_at("items") == `[{` + thread
    expect chief.get("/tremors").json_at("items") == `[{"town":"a",` + thread
    expect ann.get("/tremors").status() == 403

    for (resident, own) in ids { expect fate_of(resident, own) == "unexplained" }
    expect fate_of(cy, last) == "unexplained"
    clusters = chief.get("/clusters")
    expect clusters.int_at("items.size") == 1 and clusters.int_at("items.0.reports") == 5

    kill()
    start([])
    wait(1m)
    expect fan.get("/notices").body == notices.body
    expect fan.get("/towns/a/threads").json_at("items") == `[{` + thread
  })
}

test "a thread takes 3 residents within 2 minutes, and covers 5" {
  with_valley(valley => {
    Valley { fan, ann, bob, cy, dee, t, .. } = valley
    report_all([ann, bob], t)
    report_all([cy], t + 121s)
    expect notices_of(fan) == []

    report_all([dee], t + 120s)
    expect fan.get("/notices").json_at("items.0.picture.felt_at") == json.encode(t + 120s)
    expect fan.get("/notices").int_at("items.0.picture.residents") == 4

    report_all([sign_up("eve")], t + 420s)
    expect threads_of_a(fan) == ["unconfirmed 5 4.0"]
    report_all([ann, bob], t + 421s)
    expect notices_of(fan).size == 1
    report_all([cy], t + 421s)
    expect fan.get("/notices").int_at("items.1.picture.residents") == 3
    expect threads_of_a(fan) == ["unconfirmed 3 4.0", "unconfirmed 5 4.0"]

    report_all([ann, bob, cy], t - 2h, town: "far")
    expect notices_of(fan) == ["unconfirmed in a", "unconfirmed in a"]
  })
}

test "nothing opens within 5 minutes of an earthquake that the town has a thread about" {
  with_valley(valley => {
    Valley { chief, fan, ann, bob, cy, dee, t } = valley
    valley.list_q()
    report_all([ann], t)
    wait(1s)
    if each(false, true) { _ = withdraw_quake(chief, "q") }
    earlier = notices_of(fan)
    expect earlier[0] == "opened q"

    for resident in [bob, cy, dee] {
      expect fate_of(resident, report(resident, "a", t + 300s, 4)) == "unexplained"
    }

    expect notices_of(fan) == earlier
    report_all([sign_up("eve")], t + 301s)
    expect notices_of(fan) == earlier + ["unconfirmed in a"]
    expect fan.get("/notices").int_at("items.{earlier.size}.picture.residents") == 4
  })
}

test "a report opens a thread only if it's posted within an hour" {
  with_valley(valley => {
    Valley { fan, ann, bob, cy, .. } = valley
    felt_at = Clock.now() - 1h
    report_all([ann, bob, cy], felt_at - 1s)
    expect notices_of(fan) == []
    report_all([ann], felt_at + 10s)
    expect notices_of(fan) == ["unconfirmed in a"]
  })
}

test "residents who report at the same time open one thread" {
  with_valley(valley => {
    Valley { fan, ann, bob, cy, dee, t, .. } = valley
    crowd = [ann, bob, cy, dee, fan]
    _ = simulate(only: [], () => tasks.map_index(5, i => report(crowd[i], "a", t + 1s * i, 4)))
    expect notices_of(fan) == ["unconfirmed in a"]
    expect fan.get("/notices").int_at("items.0.picture.residents") == 3
    expect threads_of_a(fan) == ["unconfirmed 5 4.0"]
  })
}

test "a town's list has both kinds of thread by when they opened, and staff's has every town's" {
  with_valley(valley => {
    Valley { chief, fan, ann, bob, cy, t, .. } = valley
    report_all([ann, bob, cy], t + 6m, 5)
    valley.list_q()
    report_all([ann], t)
    wait(1s)
    report_all([ann, bob, cy], t, 6, town: "far")
    report_all([ann, bob, cy], t - 6m, 7)
    expect threads_of_a(fan) == ["unconfirmed 3 7.0", "q 1 4.0", "unconfirmed 3 5.0"]
    expect threads_in(chief.get("/tremors"))
      == ["unconfirmed 3 7.0", "unconfirmed 3 6.0", "unconfirmed 3 5.0"]

    for (reader, path) in [(fan, "/towns/a/threads"), (chief, "/tremors")] {
      first = reader.get("{path}?limit=2")
      rest = reader.get("{path}?cursor={first.text_at("next")}")
      expect threads_in(first) + threads_in(rest) == threads_in(reader.get(path))
      expect rest.int_at("items.size") == 1 and rest.json_at("next") == "null"
    }
  })
}

test "small changes add up to a correction, 30 seconds on, and removing reports retracts nothing" {
  with_valley(valley => {
    Valley { fan, ann, bob, cy, t, .. } = valley
    report_all([ann, bob, cy], t)
    report_all([ann], t, 6)
    wait(1m)
    expect notices_of(fan).size == 1
    report_all([bob], t, 5)
    wait(1s)
    correction = fan.get("/notices")
    expect correction.json_at("items.1.was") == correction.json_at("items.0.picture")
    expect correction.json_at("items.1.picture.average_strength") == "5.0"
    expect correction.text_at("items.1.tremor") == correction.text_at("items.0.tremor")

    _ = ann.delete("/reports/{ann.get("/reports").text_at("items.0.id")}")
    expect threads_of_a(fan) == ["unconfirmed 3 4.3"]
    for resident in [ann, bob, cy] { expect resident.delete("/me").status() == 204 }
    wait(27s)
    expect notices_of(fan).size == 2
    wait(5s)
    expect fan.get("/notices").json_at("items.2.picture.average_strength") == "null"
    expect threads_of_a(fan) == ["unconfirmed 0 null"]
  })
}

test "a confirmation reaches past followers, who then hear of the withdrawal" {
  with_valley(valley => {
    Valley { chief, fan, t, .. } = valley
    (id, gus) = (valley.open_thread(), valley.swap_followers())
    valley.list_q()
    wait(1s)
    expect notices_of(fan) == ["unconfirmed in a", "confirmed q"]
    expect fan.get("/notices").text_at("items.1.tremor") == id
    expect fan.get("/notices").text_at("items.1.town") == "a"
    expect notices_of(gus).sorted() == ["confirmed q", "opened q"]
    expect gus.get("/notices").contains(`"residents":3,"average_strength":3.7`)
    expect threads_of_a(gus) == ["q 3 3.7"] and threads_in(chief.get("/tremors")) == []
    expect valley.retract(id).status() == 409

    latecomer = follower("latecomer", "a")
    _ = withdraw_quake(chief, "q")
    report_all([sign_up("eve")], t + 30s)
    wait(1m)
    expect notices_of(fan)[2..] == ["withdrawn q"] and notices_of(gus)[2..] == ["withdrawn q"]
    expect notices_of(latecomer) == ["withdrawn q"] and threads_of_a(gus) == ["q 0 null"]
  })
}

test "half of the residents aren't enough to confirm a thread" {
  with_valley(valley => {
    Valley { fan, ann, bob, cy, dee, t, .. } = valley
    report_all([ann, bob], t)
    report_all([cy], t, 9)
    expect threads_of_a(fan) == ["unconfirmed 3 5.7"]
    doubtful = report(dee, "a", t, 9)
    valley.list_q()
    wait(28s)
    expect threads_of_a(fan) == ["q 2 4.0", "unconfirmed 2 9.0"]
    expect notices_of(fan) == ["unconfirmed in a", "opened q"]

    wait(3s)
    correction = fan.get("/notices")
    expect correction.json_at("items.2.was").ends_with(`"residents":3,"average_strength":5.7}`)
    expect correction.json_at("items.2.picture").ends_with(`"residents":2,"average_strength":9.0}`)

    _ = dee.delete("/reports/{doubtful}")
    wait(1s)
    expect notices_of(fan) == ["unconfirmed in a", "opened q", "unconfirmed in a", "confirmed q"]
    expect threads_of_a(fan) == ["q 2 4.0"]
  })
}

test "damaging shaking isn't confirmed as a small earthquake that began after its thread opened" {
  with_valley(valley => {
    Valley { fan, ann, bob, cy, dee, .. } = valley
    others = [dee, sign_up("eve"), sign_up("flo"), sign_up("gus")]
    witnesses: List<TestClient> = if each(true, false) { [ann, bob, cy] } else { copy others[..] }
    n = Clock.now()
    report_all([ann, bob, cy], n, 9)
    wait(9s)
    _ = put_quake(valley.chief, "small", n + 5s, 3)
    report_all(witnesses, n + 8s, 2)
    wait(11s)
    for _ in 0..2 {
      expect notices_of(fan) == ["unconfirmed in a", "opened small"]
      expect threads_of_a(fan) == ["small {witnesses.size} 2.0", "unconfirmed 3 9.0"]
      kill()
      start([])
    }

    _ = put_quake(valley.chief, "big", n - 3s, 7)
    wait(10s)
    expect notices_of(fan).filter(it => it != "corrected small")[2..].sorted()
      == ["confirmed big", "opened big"]
    expect threads_of_a(fan) == ["big 3 9.0", "small {witnesses.size} 2.0"]
  })
}

test "an earthquake that began after the shaking, but before its thread opened, confirms it" {
  with_valley(valley => {
    Valley { fan, ann, bob, cy, t, .. } = valley
    report_all([ann, bob, cy], t, 2)
    _ = put_quake(valley.chief, "small", t + 20s, 3)
    wait(10s)
    expect notices_of(fan).sorted() == ["confirmed small", "opened small", "unconfirmed in a"]
  })
}

test "of two earthquakes with as many of its residents, the first to begin confirms a thread" {
  with_valley(valley => {
    Valley { fan, ann, bob, cy, dee, t, .. } = valley
    report_all([ann, bob], t)
    report_all([cy, dee], t + 110s)
    _ = put_quake(valley.chief, "b", t + 107s, 3.5)
    wait(3s)
    expect [ann, bob, cy, dee].map(it => it.get("/reports").json_at("items.0.quake"))
      == ["null", "null", `"b"`, `"b"`]
    expect not notices_of(fan).any(it => it.starts_with("confirmed"))

    _ = put_quake(valley.chief, "z", t - 3s, 3.5)
    wait(10s)
    expect notices_of(fan).filter(it => it.starts_with("confirmed")) == ["confirmed z"]
    expect threads_of_a(fan) == ["z 2 4.0", "b 2 4.0"]
  })
}

test "repeats confirm a thread, and the town gets the earthquake's though nobody counts there" {
  with_valley(valley => {
    Valley { fan, ann, bob, cy, t, .. } = valley
    report_all([ann, bob, cy], t + 1m)
    report_all([ann, bob, cy], t + 4s, 3, town: "b")
    valley.list_q()
    wait(2s)  // a second for each of the two jobs
    expect ann.get("/reports").text_at("items.1.status") == "repeat"
    expect notices_of(fan) == ["unconfirmed in a", "confirmed q", "opened q"]
    expect threads_of_a(fan) == ["q 0 null"]
  })
}

test "whoever got a confirmation hears what becomes of its earthquake, through a merge" {
  with_valley(valley => {
    Valley { chief, fan, t, .. } = valley
    _ = (valley.open_thread(), valley.swap_followers())
    valley.list_q()
    wait(1s)
    _ = put_quake(chief, "kept", t, 4)
    _ = merge_quake(chief, "q", into: "kept")
    _ = withdraw_quake(chief, "kept")
    expect notices_of(fan) == ["unconfirmed in a", "confirmed q", "merged q", "withdrawn kept"]
  })
}

test "a retraction is final, and its thread goes on covering" {
  with_valley(valley => {
    Valley { chief, fan, ann, dee, t, .. } = valley
    (id, gus) = (valley.open_thread(), valley.swap_followers())
    expect ann.post("/tremors/{id}/retract", "").status() == 403
    for _ in 0..2 { expect valley.retract(id).status() == 200 }
    expect notices_of(fan) == ["unconfirmed in a", "retracted in a"]
    expect notices_of(gus) == ["retracted in a"]
    expect gus.get("/notices").text_at("items.0.tremor") == id

    report_all([dee, sign_up("eve"), sign_up("hal")], t + 30s)
    expect threads_of_a(gus) == ["retracted 0 null"] and threads_in(chief.get("/tremors")) == []
    valley.list_q()
    wait(1m)
    expect notices_of(gus) == ["retracted in a", "opened q"] and notices_of(fan).size == 2
    expect gus.get("/notices").int_at("items.1.picture.residents") == 5
    expect valley.retract("unknown").status() == 404
  })
}

test "dismissing a cluster retracts its own towns' threads, for good" {
  with_valley(valley => {
    Valley { chief, fan, ann, bob, cy, t, .. } = valley
    _ = valley.open_thread()
    report_all([ann, bob, cy], t, town: "far")
    clusters = chief.get("/clusters")
    position = if clusters.text_at("items.0.towns.0.town") == "a" { 0 } else { 1 }
    dismissal = "/clusters/{clusters.text_at("items.{position}.id")}/dismissal"
    for _ in 0..2 {
      expect chief.put(dismissal, `{"reason":"thunder"}`).status() == 204
    }

    expect notices_of(fan) == ["unconfirmed in a", "unconfirmed in far", "retracted in a"]
    left = chief.get("/tremors")
    expect left.int_at("items.size") == 1 and left.text_at("items.0.town") == "far"

    expect chief.delete(dismissal).status() == 204
    expect threads_of_a(fan) == ["retracted 0 null"]
  })
}

test "a dismissal retracts the threads from its cluster's first report to its last, and no others" {
  with_valley(valley => {
    Valley { chief, fan, ann, bob, cy, t, .. } = valley
    for minutes in [-12, -6, 0, 6] { report_all([ann, bob, cy], t + 1m * minutes) }
    for minutes in [-4, -2] { report_all([ann], t + 1m * minutes, town: "b") }
    dismissal = "/clusters/{chief.get("/clusters").text_at("items.1.id")}/dismissal"
    expect chief.put(dismissal, `{"reason":"thunder"}`).status() == 204
    expect threads_of_a(fan)
      == ["unconfirmed 3 4.0", "retracted 0 null", "retracted 0 null", "unconfirmed 3 4.0"]
  })
}

test "staff can retract when the memory is full" {
  with_valley(valley => {
    id = valley.open_thread()
    runtime.simulate_memory_shortage(true)
    expect valley.retract(id).status() == 200
    expect notices_of(valley.fan) == ["unconfirmed in a", "retracted in a"]
  })
}

test "whatever fails, a thread that's retracted as its earthquake is listed ends just once" {
  set_time_limit(120s)
  with_valley(valley => {
    id = valley.open_thread()
    pause = each(0s, 1s)
    _ = simulate(() => tasks.map_index(2, i => {
      if i == 0 { return put_quake(valley.chief, "q", valley.t, 4) }
      wait(pause)
      valley.retract(id)
    }))

    ending = if valley.retract(id).status() == 409 { "confirmed q" } else { "retracted in a" }
    wait(1m)
    expect notices_of(valley.fan).filter(it => it != "opened q") == ["unconfirmed in a", ending]
  })
}

// The rest call the jobs themselves, so as to stop between them.

// Adds each one's report, and opens a thread as the route would. Its id is the resident who opens
// it.
fn post_all(edit state: State, residents: [Str], felt: Int = 0, strength: Strength = 4) {
  for resident in residents {
    key = add_report(edit state, resident, felt: felt, strength: strength)
    open_if_due(edit state, key, second(felt), () => resident)
  }
}

// Runs the rechecks that are due, and returns their news.
fn publish(edit state: State, at: Int) -> List<News> {
  earlier = state.latest_notice()
  for (id, waiting) in state.tremor_rechecks.all().to_list() {
    if waiting.due <= second(at) { recheck(edit state, id, second(at)) }
  }

  state.notices.all().after(earlier).values().map(it => it.news)
}

test "a rematch holds back a confirmation, but not an opening" {
  var state = empty_state()
  post_all(edit state, ["ann", "bo"])
  post_all(edit state, ["ann", "bo"], felt: 1)
  catalog.list(edit state, "q", source_at(0, 4), second(1), batch: 1)
  post_all(edit state, ["cy"], felt: 1, strength: 9)
  expect state.tremors.has("cy")

  sweeps.advance(edit state, state.sweeps.all().keys()[0], second(1), batch: 1)
  expect tallies.is_mostly_assigned(state, "cy") and publish(edit state, at: 99) == []
  finish_sweeps(edit state)
  expect publish(edit state, at: 100) == [:confirmed("norcia", "q")]
}

test "a confirmation that comes to nothing doesn't bring a correction forward" {
  var state = empty_state()
  post_all(edit state, ["ann", "bo", "cy"])
  post_all(edit state, ["cy"], strength: 9)
  catalog.list(edit state, "q", source_at(0, 4), second(1))
  catalog.withdraw(edit state, "q", second(1))
  expect publish(edit state, at: 1) == [] and publish(edit state, at: 29) == []
  expect publish(edit state, at: 30) is [:unconfirmed(_, some(_), _)]
}

test "nothing opens while a merge's thread is still to open" {
  var state = empty_state()
  catalog.list(edit state, "dup", source_at(0, 4), second(0))
  catalog.list(edit state, "kept", source_at(0, 4, 9.0), second(0))
  post_all(edit state, ["ann"])
  publishing.recheck(edit state, ("dup", "norcia"), second(0))
  catalog.merge(edit state, "dup", into: "kept", second(0))
  post_all(edit state, ["bo", "cy", "di"])
  expect state.tremors.size() == 0
}

test "an earthquake confirms a thread once it's revised to have begun by the opening" {
  var state = empty_state()
  post_all(edit state, ["ann", "bo", "cy"], strength: 9)
  catalog.list(edit state, "q", Source { ..source_at(0, 4), began_at: second(0) + 1us }, second(1))
  post_all(edit state, ["ann", "bo", "cy"], felt: 1)
  expect publish(edit state, at: 2) == [] and state.tremor_rechecks.size() == 0

  catalog.list(edit state, "q", source_at(0, 4), second(3))
  expect publish(edit state, at: 3) == [:confirmed("norcia", "q")]
}

test "a thread that a later earthquake can't confirm is still corrected, in its time" {
  var state = empty_state()
  post_all(edit state, ["ann", "bo", "cy"], strength: 9)
  catalog.list(edit state, "q", source_at(5, 4), second(5))
  post_all(edit state, ["ann", "bo", "cy"], felt: 5)
  post_all(edit state, ["ann"], strength: 12)
  expect publish(edit state, at: 6) == []
  expect state.tremor_rechecks.get("cy")?.due == some(second(30))
  expect publish(edit state, at: 30) is [:unconfirmed(_, some(_), _)]
}
