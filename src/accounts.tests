import tasks
import server/scenarios { anonymous, day, kill, start, stored_rows, TestClient, wait }
import ./scenes {
  follower, open_for_reports, put_quake, put_town, report, sign_in, sign_up, with_server,
}

test "only an admin appoints and dismisses staff" with scenarios {
  with_server(() => {
    (chief, ann, bo) = (scenes.log_in("chief"), sign_up("ann"), sign_up("bo"))
    expect chief.put("/staff/nobody", "").status() == 404
    expect chief.put("/staff/ann", "").status() == 204
    expect put_town(ann, "norcia", 0.0).status() == 201

    expect ann.put("/staff/bo", "").status() == 403
    expect put_town(bo, "norcia", 0.0).status() == 403

    expect chief.delete("/staff/chief").status() == 403
    expect chief.delete("/staff/ann").status() == 204
    expect put_town(ann, "norcia", 0.0).status() == 403
  })
}

test "someone whose name is an email address is made staff by their id" with scenarios {
  with_server(() => {
    (chief, ann) = (scenes.log_in("chief"), sign_up("ann"))
    (maria, id) =
      sign_in(anonymous(), "/join", each("maria@obs.example", "maria@obs", "Zoë Müller"))
    (mal, _) = sign_in(anonymous(), "/join", id)
    expect ann.put("/staff/{id}", "").status() == 403
    expect chief.put("/staff/{id}", "").status() == 204
    expect maria.get("/clusters").status() == 200 and mal.get("/clusters").status() == 403
    expect chief.delete("/staff/{id}").status() == 204
    expect maria.get("/clusters").status() == 403
    expect chief.put("/staff/ann", "").status() == 204

    for method in ["PUT", "DELETE"] {
      for name in ["nobody", "maria@obs.example"] {
        reply = chief.call(method, "/staff/{name}", "")
        expect reply.status() == 404 and reply.text_at("message").contains("id can be used")
      }
    }
  })
}

test "once someone has left, their id is only a name" with scenarios {
  with_server(() => {
    (maria, id) = sign_in(anonymous(), "/join", "maria")
    (mal, _) = sign_in(anonymous(), "/join", id)
    expect maria.delete("/me").status() == 204
    expect scenes.log_in("chief").put("/staff/{id}", "").status() == 204
    expect mal.get("/clusters").status() == 200
  })
}

test "an old session needs the password to delete the account" with scenarios {
  with_server(() => {
    ann = sign_up("ann")
    wait(day)
    expect ann.delete("/me").status() == 403
    expect ann.call("DELETE", "/me", `{"password":"ann password"}`).status() == 204
  })
}

test "a resident's reports and follows go when they leave, and nobody else's do" with scenarios {
  with_server(() => {
    (chief, ann, bo) = (open_for_reports(), follower("ann", "visso"), follower("bo", "visso"))
    _ = put_quake(chief, "a", Clock.now() - 5s, 4)
    for resident in [ann, ann, bo] { _ = report(resident, "norcia", Clock.now(), 4) }
    expect ann.delete("/me").status() == 204
    wait(1m)
    expect stored_rows("reports").size == 1 and bo.get("/reports").int_at("items.size") == 1
    expect stored_rows("follows").size == 1 and bo.get("/follows").int_at("towns.size") == 1
    expect stored_rows("witnesses").size == 1
  })
}

test "the only admin can't leave, but their staff can" with scenarios {
  with_server(() => {
    (chief, ann) = (open_for_reports(), sign_up("ann"))
    expect chief.put("/staff/ann", "").status() == 204
    expect chief.call("DELETE", "/me", `{"password":"chief password"}`).status() == 409
    for session in [chief, scenes.log_in("chief")] {
      expect put_quake(session, "a", Clock.now() - 5s, 4).status() < 300
    }

    expect ann.call("DELETE", "/me", `{"password":"ann password"}`).status() == 204
  })
}

test "however many admins try to leave at once, just one stays" with scenarios {
  set_time_limit(120s)
  names = ["chief", "deputy", "third"].first_items(each(1..=3))
  with_server(() => {
    for name in names[1..] {
      kill()
      start(["ADMIN_NAME={name}", "ADMIN_PASSWORD={name} password"])
    }

    (admins, _) = (names.map(name => scenes.log_in(name)), sign_up("ann"))
    expect admins[0].put("/staff/ann", "").status() == 204

    // Nor is there another way to lose the role.
    for name in names {
      for method in ["PUT", "DELETE"] {
        expect admins[0].call(method, "/staff/{name}", "").status() == 403
      }
    }

    replies = simulate(only: [], () => tasks.map(admins, admin => admin.delete("/me")))
    statuses = replies.map(it => it.status())
    expect statuses.sorted() == List.filled(names.size - 1, 204) + [409]
    for i, admin in admins {
      expect admin.delete("/staff/ann").status() == if statuses[i] == 409 { 204 } else { 401 }
    }
  })
}
