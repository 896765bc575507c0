import server/scenarios { anonymous, kill, start, wait }
import ./scenes { fate_of, log_in, notices_of, put_town, report, sign_up, with_server }
import ./valley { Valley, with_valley }

test "staff add and correct towns, which anyone can page through after a crash" with scenarios {
  with_server(() => {
    chief = log_in("chief")
    expect put_town(chief, "norcia", 1.0).status() == 201
    expect put_town(chief, "norcia", 2.0).status() == 200
    expect put_town(chief, "visso", 3.0).status() == 201
    kill()
    start([])

    first = anonymous().get("/towns?limit=1")
    expect first.json_at("items") == `[{"id":"norcia","name":"norcia","latitude":2,"longitude":0}]`
    second = anonymous().get("/towns?limit=1&cursor={first.text_at("next")}")
    expect second.text_at("items.0.id") == "visso" and second.json_at("next") == "null"
  })
}

test "a town needs staff, a plain id and a place on the Earth" with scenarios {
  with_server(() => {
    chief = log_in("chief")
    expect put_town(sign_up("ann"), "norcia", 1.0).status() == 403
    expect put_town(chief, "Norcia", 1.0).status() == 404
    expect put_town(chief, "norcia", 90.5).status() == 400
    expect anonymous().get("/towns").int_at("items.size") == 0
  })
}

test "renaming a town leaves its reports and threads as they were" with scenarios {
  with_valley(valley => {
    Valley { chief, fan, ann, t, .. } = valley
    valley.list_q()
    id = report(ann, "a", t - 30s, 4)
    wait(1s)
    expect fate_of(ann, id) == "counted q" and notices_of(fan) == ["opened q"]

    expect chief.put("/towns/a", `{"name":"Alba","latitude":0,"longitude":0}`).status() == 200
    expect anonymous().get("/towns").text_at("items.0.name") == "Alba"
    wait(31s)
    expect fate_of(ann, id) == "counted q" and notices_of(fan) == ["opened q"]
  })
}
