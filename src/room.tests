import runtime
import server/scenarios { stored_rows, wait }
import ./scenes {
  follower, notices_of, open_for_reports, post_report, put_quake, report, with_server,
}

test "in a full store, a resident can retry and remove, but adds nothing" with scenarios {
  with_server(() => {
    (_, ann, time) = (open_for_reports(), follower("ann", "norcia"), Clock.now())
    retrying = ann.with_header("idempotency-key", "felt it")
    id = report(retrying, "norcia", time, 4)
    runtime.simulate_memory_shortage(true)

    rows = stored_rows().size
    expect report(retrying, "norcia", time, 4) == id
    expect post_report(ann, "norcia", time, 4).status() == 507
    expect ann.put("/follows/visso", "").status() == 507
    expect ann.with_header("idempotency-key", "1").put("/follows/norcia", "").status() == 204
    expect ann.with_header("idempotency-key", "2").delete("/follows/norcia").status() == 204
    expect stored_rows().size == rows
    expect ann.delete("/reports/{id}").status() == 204
    expect ann.delete("/me").status() == 204
  })
}

test "in a full store, staff can retry and withdraw, but can't list or revise" with scenarios {
  with_server(() => {
    (chief, ann, time) = (open_for_reports(), follower("ann", "norcia"), Clock.now())
    retrying = chief.with_header("idempotency-key", "listed it")
    expect put_quake(retrying, "q", time, 4).status() == 201
    _ = report(ann, "norcia", time, 4)
    wait(10s)
    runtime.simulate_memory_shortage(true)

    expect put_quake(retrying, "q", time, 4).status() == 201
    expect put_quake(chief, "q", time, 4).status() == 200
    expect put_quake(chief, "q", time, 5).status() == 507
    expect put_quake(chief, "other", time - 1h, 4).status() == 507
    expect chief.post("/quakes/q/withdraw", "").status() == 200
    expect notices_of(ann) == ["opened q", "withdrawn q"]
    expect put_quake(chief, "q", time, 5).status() == 409
  })
}

test "following and unfollowing again and again stores nothing more" with scenarios {
  methods = each(["PUT", "PUT"], ["DELETE", "DELETE"], ["PUT", "DELETE"])
  with_server(() => {
    (_, mal) = (open_for_reports(), follower("mal", "norcia"))
    rows = stored_rows().size
    for number in 0..20 {
      keyed = mal.with_header("idempotency-key", "{number}")
      expect keyed.call(methods[number % 2], "/follows/norcia", "").status() == 204
    }

    expect stored_rows().size == rows
  })
}
