import runtime
import server/scenarios { anonymous, stored_rows, TestClient, wait }
import ./scenes {
  follower, log_in, notices_of, open_for_reports, post_report, put_quake, report, set_early_word,
  sign_up, with_server, with_settings,
}

test "in a full store, a resident can retry and remove, but adds nothing" with scenarios {
  with_server(() => {
    (_, ann, time) = (open_for_reports(), follower("ann", "norcia"), Clock.now())
    retrying = ann.with_header("idempotency-key", "felt it")
    id = report(retrying, "norcia", time, 4)
    runtime.simulate_memory_shortage(true)

    rows = stored_rows().size
    expect report(retrying, "norcia", time, 4) == id
    expect post_report(ann, "norcia", time, 4).status() == 507
    expect ann.put("/follows/visso", "").status() == 507
    expect ann.with_header("idempotency-key", "1").put("/follows/norcia", "").status() == 204
    expect ann.with_header("idempotency-key", "2").delete("/follows/norcia").status() == 204
    expect stored_rows().size == rows
    expect ann.delete("/reports/{id}").status() == 204
    expect ann.delete("/me").status() == 204
  })
}

test "in a full store, staff can retry and withdraw, but can't list or revise" with scenarios {
  with_server(() => {
    (chief, ann, time) = (open_for_reports(), follower("ann", "norcia"), Clock.now())
    retrying = chief.with_header("idempotency-key", "listed it")
    expect put_quake(retrying, "q", time, 4).status() == 201
    _ = report(ann, "norcia", time, 4)
    wait(10s)
    runtime.simulate_memory_shortage(true)

    expect put_quake(retrying, "q", time, 4).status() == 201
    expect put_quake(chief, "q", time, 4).status() == 200
    expect put_quake(chief, "q", time, 5).status() == 507
    expect put_quake(chief, "other", time - 1h, 4).status() == 507
    expect chief.post("/quakes/q/withdraw", "").status() == 200
    expect notices_of(ann) == ["opened q", "withdrawn q"]
    expect put_quake(chief, "q", time, 5).status() == 409
  })
}

test "following and unfollowing again and again stores nothing more" with scenarios {
  methods = each(["PUT", "PUT"], ["DELETE", "DELETE"], ["PUT", "DELETE"])
  with_server(() => {
    (_, mal) = (open_for_reports(), follower("mal", "norcia"))
    rows = stored_rows().size
    for number in 0..20 {
      keyed = mal.with_header("idempotency-key", "{number}")
      expect keyed.call(methods[number % 2], "/follows/norcia", "").status() == 204
    }

    expect stored_rows().size == rows
  })
}

// What a resident can do that leaves the service as it was.
type Errand =
  | follow_again
  | unfollow_again
  | unfollow_and_follow
  | switch_early_word
  | be_refused
  | log_in_and_out
  | join_and_leave
  | report_and_remove

type Errands = List<Errand> where it.size <= 12

fn with_new_key(client: TestClient) -> TestClient {
  client.with_header("idempotency-key", "{Random.below(1 << 50)}")
}

// Mal follows Norcia. Returns how many reports were accepted.
fn Errand.run(self, mal: TestClient) -> Int {
  match self {
    :follow_again => expect with_new_key(mal).put("/follows/norcia", "").status() == 204
    :unfollow_again => expect with_new_key(mal).delete("/follows/visso").status() == 204
    :unfollow_and_follow => {
      expect with_new_key(mal).delete("/follows/norcia").status() == 204
      expect with_new_key(mal).put("/follows/norcia", "").status() == 204
    }
    :switch_early_word => for is_on in [false, true] {
      expect set_early_word(with_new_key(mal), "norcia", is_on).status() == 204
    }
    :be_refused => {
      expect with_new_key(mal).delete("/reports/unknown").status() == 404
      expect post_report(with_new_key(mal), "atlantis", Clock.now(), 4).status() == 400
      expect with_new_key(mal).put("/staff/mal", "").status() == 403
    }
    :log_in_and_out => {
      session = log_in("mal", with_new_key(anonymous()))
      expect with_new_key(session).post("/logout", "").status() == 204
    }
    :join_and_leave => {
      visitor = sign_up("visitor", with_new_key(anonymous()))
      expect with_new_key(visitor).put("/follows/norcia", "").status() == 204
      _ = report(with_new_key(visitor), "norcia", Clock.now(), 4)
      expect with_new_key(visitor).delete("/me").status() == 204
    }
    :report_and_remove => {
      reply = post_report(with_new_key(mal), "norcia", Clock.now(), 4)
      if reply.status() == 429 { return 0 }
      expect with_new_key(mal).delete("/reports/{reply.text_at("id")}").status() == 204
      return 1
    }
  }

  0
}

// The store keeps two rows for each key, and a report that's removed has had two keys.
const rows_per_report = 4

test "of requests that leave nothing changed, only a report's are remembered" (errands: Errands)
    with scenarios {
  set_time_limit(120s)
  with_server(() => {
    (_, mal) = (open_for_reports(), follower("mal", "norcia"))
    _ = Errand.join_and_leave.run(mal)  // The store sets up its record of leavers.
    wait(1m)
    rows = stored_rows().size
    var accepted = 0
    for errand in errands { accepted += errand.run(mal) }
    wait(1m)
    expect stored_rows().size == rows + rows_per_report * accepted
  })
}

test "and those stop adding up, however high the hourly limit is" with scenarios {
  set_time_limit(120s)
  with_settings(["REPORTS_PER_HOUR=1000000"], () => {
    (_, mal) = (open_for_reports(), follower("mal", "norcia"))
    for _ in 0..1_000 { _ = Errand.report_and_remove.run(mal) }
    rows = stored_rows().size
    for _ in 0..3 {
      wait(7h)
      _ = Errand.report_and_remove.run(mal)
      expect stored_rows().size <= rows
    }
  })
}
