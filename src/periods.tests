import server/scenarios { anonymous, kill, start }
import ./helpers { created_id, log_in, period_json, sign_up, with_server }

test "only the administrator adds a period" with scenarios {
  with_server(() => {
    single = period_json("Single", 50)
    expect anonymous().post("/periods", single).status() == 401
    expect sign_up("ann").post("/periods", single).status() == 403

    added = log_in("head").post("/periods", single)
    expect added.status() == 201 and added.int_at("minutes") == 50
  })
}

test "a period has a name, and lasts from a minute to a day" with scenarios {
  with_server(() => {
    head = log_in("head")
    for minutes in [-50, 0, 1_441] {
      expect head.post("/periods", period_json("Odd", minutes)).status() == 400
    }

    expect head.post("/periods", period_json(" ", 50)).status() == 400
    expect head.post("/periods", period_json("e".repeat(101), 50)).status() == 400
    expect head.post("/periods", period_json("é".repeat(100), 50)).status() == 201
    expect head.post("/periods", period_json("Shortest", 1)).status() == 201
    expect head.post("/periods", period_json("Longest", 1_440)).status() == 201
  })
}

test "a period's name stays taken after a crash" with scenarios {
  with_server(() => {
    head = log_in("head")
    _ = created_id(head.post("/periods", period_json("Single", 50)))
    kill()
    start([])
    expect head.post("/periods", period_json("SINGLE", 45)).text_at("error") == "taken"
  })
}

test "the administrator changes and removes a period, and a teacher only reads it" with scenarios {
  with_server(() => {
    (head, ann) = (log_in("head"), sign_up("ann"))
    path = "/periods/{created_id(head.post("/periods", period_json("Single", 50)))}"
    expect ann.put(path, period_json("Single", 5)).status() == 403
    expect ann.delete(path).status() == 403
    expect ann.get("/periods").int_at("items.0.minutes") == 50

    expect head.put(path, period_json("Single", 45)).status() == 200
    expect ann.get("/periods").int_at("items.0.minutes") == 45

    expect head.delete(path).status() == 204
    expect head.delete(path).status() == 404
    expect head.put(path, period_json("Single", 45)).status() == 404
    expect ann.get("/periods").int_at("items.size") == 0
  })
}

test "a list comes a page at a time" with scenarios {
  with_server(() => {
    head = log_in("head")
    for minutes in 1..=3 {
      _ = created_id(head.post("/periods", period_json("P{minutes}", minutes)))
    }

    first = head.get("/periods?limit=2")
    expect first.int_at("items.size") == 2

    rest = head.get("/periods?limit=2&from={first.text_at("next")}")
    expect rest.int_at("items.size") == 1 and rest.int_at("items.0.minutes") == 3
    expect rest.json_at("next") == "null"
  })
}
