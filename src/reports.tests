import sim
import tasks
import server/scenarios { kill, start, TestClient, wait }
import ./scenes { fate_of, open_for_reports, post_report, put_quake, report, sign_up, with_server }
import ./scenes { with_settings }

test "a report goes to the earthquake that explains it, if one does" with scenarios {
  with_server(() => {
    (chief, ann, now) = (open_for_reports(), sign_up("ann"), Clock.now())
    _ = put_quake(chief, "a", now - 5m, 5)
    _ = put_quake(chief, "b", now, 3)
    expect fate_of(ann, report(ann, "norcia", now - 5m, 5)) == "counted a"
    expect fate_of(ann, report(ann, "milan", now, 3)) == "unexplained"

    just_now = ann.post("/reports", `{"town":"visso","strength":3}`)
    expect just_now.text_at("quake") == "b" and just_now.is_time_near("felt_at", 0s)
    expect ann.get("/reports").text_at("items.0.town") == "visso"
  })
}

test "a report needs a known town, a strength on the scale and a time that has passed"
    with scenarios {
  with_server(() => {
    (_, ann, now) = (open_for_reports(), sign_up("ann"), Clock.now())
    expect post_report(ann, "atlantis", now, 3).text_at("field") == "town"
    expect ann.post("/reports", `{"town":"visso","strength":13}`).text_at("field") == "strength"
    expect post_report(ann, "visso", now + 2m, 3).text_at("field") == "felt_at"
    expect ann.get("/reports").int_at("items.size") == 0
  })
}

test "a resident's best report counts, from any town, and the next if it's removed" with scenarios {
  with_server(() => {
    (chief, ann, bo, now) = (open_for_reports(), sign_up("ann"), sign_up("bo"), Clock.now())
    _ = put_quake(chief, "a", now, 4)
    wait(1m)
    vague = report(ann, "visso", now + 30s, 4)
    (exact, again) = (report(ann, "norcia", now, 4), report(ann, "norcia", now, 4))
    expect [vague, exact, again].map(id => fate_of(ann, id))
      == ["repeat a", "counted a", "repeat a"]
    expect fate_of(bo, report(bo, "norcia", now, 4)) == "counted a"

    expect bo.delete("/reports/{exact}").status() == 404
    expect ann.delete("/reports/{exact}").status() == 204
    expect [vague, again].map(id => fate_of(ann, id)) == ["repeat a", "counted a"]
  })
}

test "a resident who reports three times at once counts once" with scenarios {
  with_server(() => {
    (chief, ann, now) = (open_for_reports(), sign_up("ann"), Clock.now())
    _ = put_quake(chief, "a", now, 4)
    ids = simulate(only: [], () => tasks.map_index(3, _ => report(ann, "norcia", now, 4)))
    expect ids.map(id => fate_of(ann, id)).sorted() == ["counted a", "repeat a", "repeat a"]
  })
}

test "a time that couldn't be sent back is refused" with scenarios {
  with_server(() => {
    (_, ann) = (open_for_reports(), sign_up("ann"))
    reply =
      ann.post("/reports", `{"town":"visso","strength":3,"felt_at":"0000-01-01T00:00:00+23:59"}`)
    expect reply.status() == 400 and reply.text_at("field") == "felt_at"
  })
}

test "a resident may post 60 reports an hour, counting those since removed" with scenarios {
  with_server(() => {
    (_, ann, now) = (open_for_reports(), sign_up("ann"), Clock.now())
    for _ in 0..59 { expect post_report(ann, "norcia", now, 4).status() == 201 }
    retrying = ann.with_header("idempotency-key", "the last")
    last = report(retrying, "norcia", now, 4)
    expect report(retrying, "norcia", now, 4) == last

    expect ann.delete("/reports/{last}").status() == 204
    expect post_report(ann, "norcia", now, 4).status() == 429
    expect ann.get("/reports?limit=200").int_at("items.size") == 59
    expect post_report(sign_up("bob"), "norcia", now, 4).status() == 201
  })
}

test "the hourly limit is a setting, and holds for reports that come at once" with scenarios {
  with_settings(["REPORTS_PER_HOUR=2"], () => {
    (_, ann, now) = (open_for_reports(), sign_up("ann"), Clock.now())
    replies = simulate(only: [], () => tasks.map_index(3, _ => post_report(ann, "norcia", now, 4)))
    expect replies.map(it => it.status()).sorted() == [201, 201, 429]
  })
}

test "a restart resets the hourly count" with scenarios {
  with_settings(["REPORTS_PER_HOUR=1"], () => {
    (_, ann, now) = (open_for_reports(), sign_up("ann"), Clock.now())
    for status in [201, 429] { expect post_report(ann, "norcia", now, 4).status() == status }
    kill()
    start([])
    for status in [201, 429] { expect post_report(ann, "norcia", now, 4).status() == status }
    expect ann.get("/reports").int_at("items.size") == 2
  })
}

test "a report is refused just if its resident has posted their limit in the last hour" (_seed: u32)
    with scenarios {
  set_time_limit(120s)
  with_settings(["REPORTS_PER_HOUR=2"], () => {
    (_, felt_at) = (open_for_reports(), Clock.now())
    residents = [sign_up("ann"), sign_up("bo")]
    var posted = List<(Int, Moment, Text)>()  // by whom, when, and with which idempotency key
    for number in 0..60 {
      who = Sim.below(2)
      (resident, own) = (residents[who], posted.filter(it => it.0 == who))
      kept = resident.get("/reports")
      var change = 0
      match Sim.below(10) {
        0..=4 => {
          keyed = resident.with_header("idempotency-key", "{number}")
          has_room = own.count(it => it.1 > Clock.now() - 1h) < 2
          expect post_report(keyed, "norcia", felt_at, 4).status()
            == if has_room { 201 } else { 429 }
          if has_room {
            posted.push((who, Clock.now(), "{number}"))
            change = 1
          }
        }
        5 => expect post_report(resident, "atlantis", felt_at, 4).status() == 400
        6 => if own.last() is some((_, _, key)) {
          keyed = resident.with_header("idempotency-key", key)
          expect post_report(keyed, "norcia", felt_at, 4).status() == 201
        }
        7 => if kept.int_at("items.size") > 0 {
          expect resident.delete("/reports/{kept.text_at("items.0.id")}").status() == 204
          change = -1
        }
        else => wait(21m)  // So no two reports are just an hour apart.
      }

      expect resident.get("/reports").int_at("items.size") == kept.int_at("items.size") + change
    }
  })
}

test "a refused resident is told when to try again, which is an hour after their oldest report"
    with scenarios {
  with_settings(["REPORTS_PER_HOUR=1"], () => {
    (_, ann, now) = (open_for_reports(), sign_up("ann"), Clock.now())
    _ = report(ann, "norcia", now, 4)
    wait(59m + 58s)
    expect post_report(ann, "norcia", now, 4).header("retry-after") == "2"
    wait(2s)
    expect post_report(ann, "norcia", now, 4).status() == 201
  })
}

fn hours_to_wait(resident: TestClient) -> Int? {
  reply = post_report(resident, "norcia", Clock.now(), 4)
  expect reply.status() == 429
  (try reply.header("retry-after").to_int()).ceil_div(3_600)
}

test "after posting and removing 1,000 in a day, a resident waits, but can still retry and remove"
    with scenarios {
  set_time_limit(120s)
  with_settings(["REPORTS_PER_HOUR=5000"], () => {
    (_, ann, now) = (open_for_reports(), sign_up("ann"), Clock.now())
    stale = report(ann, "norcia", now, 4)
    wait(24h)
    retrying = ann.with_header("idempotency-key", "the first")
    first = report(retrying, "norcia", now, 4)
    wait(1h)
    kept = report(ann, "norcia", now, 4)
    for id in [stale, first] { expect ann.delete("/reports/{id}").status() == 204 }
    for _ in 0..999 {
      expect ann.delete("/reports/{report(ann, "norcia", now, 4)}").status() == 204
    }

    expect hours_to_wait(ann) == 23 and report(retrying, "norcia", now, 4) == first
    expect post_report(sign_up("bo"), "norcia", now, 4).status() == 201
    expect ann.delete("/reports/{kept}").status() == 204
    expect hours_to_wait(ann) == 24 and ann.get("/reports").int_at("items.size") == 0
    wait(24h)
    expect post_report(ann, "norcia", now, 4).status() == 201
  })
}
