import runtime
import server/scenarios { stored_rows }
import ./scenes { follower, open_for_reports, post_report, report, with_server }

test "in a full store, a resident can retry and remove, but adds nothing" with scenarios {
  with_server(() => {
    (_, ann, time) = (open_for_reports(), follower("ann", "norcia"), Clock.now())
    retrying = ann.with_header("idempotency-key", "felt it")
    id = report(retrying, "norcia", time, 4)
    runtime.simulate_memory_shortage(true)

    rows = stored_rows().size
    expect report(retrying, "norcia", time, 4) == id
    expect post_report(ann, "norcia", time, 4).status() == 507
    expect ann.put("/follows/visso", "").status() == 507
    expect ann.with_header("idempotency-key", "1").put("/follows/norcia", "").status() == 204
    expect ann.with_header("idempotency-key", "2").delete("/follows/norcia").status() == 204
    expect stored_rows().size == rows
    expect ann.delete("/reports/{id}").status() == 204
    expect ann.delete("/me").status() == 204
  })
}
