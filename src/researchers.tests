import server/scenarios { as_user, kill, start }
import ./campus {
  add_machine, add_researcher, admin, ask, set_limit, set_room, submit, with_server,
}

with scenarios

test "a researcher has a name of their own, and no power over others" {
  with_server(() => {
    hana = add_researcher("hana")
    expect admin().post("/researchers", `{"name":"hana"}`).status() == 409
    expect admin().get("/researchers").body == `{"researchers":["hana"]}`
    expect hana.post("/researchers", `{"name":"dawit"}`).status() == 403
  })
}

test "a name has up to 64 letters" {
  with_server(() => {
    for (letters, status) in [(64, 201), (65, 400)] {
      body = json.object().put("name", "a".repeat(letters)).finish()
      expect admin().post("/researchers", body).status() == status
    }
  })
}

// A key that works gets 403 from an administrator's route, and one that doesn't gets 401.
test "a key stops working when it's replaced, or its researcher is removed" {
  with_server(() => {
    first = add_researcher("hana")
    second = as_user("hana").with_login(admin().post("/researchers/hana/key", ""))
    expect first.get("/researchers").status() == 401
    expect second.get("/researchers").status() == 403

    expect admin().delete("/researchers/hana").status() == 204
    expect second.get("/researchers").status() == 401
    expect admin().post("/researchers/hana/key", "").status() == 404
  })
}

const limit_path = "/researchers/hana/limit"
const no_limit = `{"name":"hana","machines":0}`
const limit_of_two = `{"name":"hana","max_machines":2,"machines":0}`

test "a limit outlasts a restart and a new key, and goes with its researcher" {
  with_server(() => {
    _ = add_researcher("hana")
    expect admin().get(limit_path).body == no_limit
    set = admin().put(limit_path, `{"max_machines":2}`)
    expect set.status() == 200 and set.body == limit_of_two

    kill()
    start([])
    expect admin().get(limit_path).body == limit_of_two
    expect admin().post("/researchers/hana/key", "").status() == 200
    expect admin().get(limit_path).body == limit_of_two

    expect admin().delete("/researchers/hana").status() == 204
    expect admin().get(limit_path).status() == 404
    _ = add_researcher("hana")
    expect admin().get(limit_path).body == no_limit
  })
}

test "a limit is a whole number from 1 to 1,000, and a null or leaving it out lifts it" {
  with_server(() => {
    _ = add_researcher("hana")
    set_limit("hana", 2)
    for value in ["0", "1001", "1.5", "-1", `"2"`, "true", "[2]", "1e30"] {
      expect admin().put(limit_path, "\{\"max_machines\":{value}}").status() == 400
    }

    for body in ["", "null", "[]", "2", `{"max_machine":1}`] {
      expect admin().put(limit_path, body).status() == 400
    }

    expect admin().get(limit_path).body == limit_of_two
    for (most, lift) in [(1, `{}`), (1_000, `{"max_machines":null}`)] {
      set_limit("hana", most)
      expect admin().get(limit_path).int_at("max_machines") == most
      expect admin().put(limit_path, lift).body == no_limit
      expect admin().get(limit_path).body == no_limit
    }
  })
}

test "only an administrator sets or sees a limit, and only a researcher has one" {
  with_server(() => {
    set_room("lab", [])
    for caller in [add_researcher("hana"), add_machine("pc1", "lab")] {
      expect caller.get(limit_path).status() == 403
      expect caller.put(limit_path, `{"max_machines":2}`).status() == 403
    }

    for name in ["nobody", "pc1", "Hana"] {
      expect admin().get("/researchers/{name}/limit").status() == 404
      expect admin().put("/researchers/{name}/limit", `{"max_machines":2}`).status() == 404
    }
  })
}

test "a researcher's machines are those that have their jobs" {
  with_server(() => {
    set_room("lab", [])
    (hana, abel) = (add_researcher("hana"), add_researcher("abel"))
    for owner in [hana, abel, hana, hana] { _ = submit(owner) }
    for i in 0..3 { _ = ask(add_machine("pc{i}", "lab")) }
    expect admin().get(limit_path).int_at("machines") == 2
    expect admin().delete("/machines/pc0").status() == 204
    expect admin().get(limit_path).int_at("machines") == 1
  })
}
