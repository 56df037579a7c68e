import server/scenarios { as_user }
import ./campus { add_researcher, admin, with_server }

with scenarios

test "a researcher has a name of their own, and no power over others" {
  with_server(() => {
    hana = add_researcher("hana")
    expect admin().post("/researchers", `{"name":"hana"}`).status() == 409
    expect admin().get("/researchers").body == `{"researchers":["hana"]}`
    expect hana.post("/researchers", `{"name":"dawit"}`).status() == 403
  })
}

// A key that works gets 403 from an administrator's route, and one that doesn't gets 401.
test "a key stops working when it's replaced, or its researcher is removed" {
  with_server(() => {
    first = add_researcher("hana")
    second = as_user("hana").with_login(admin().post("/researchers/hana/key", ""))
    expect first.get("/researchers").status() == 401
    expect second.get("/researchers").status() == 403

    expect admin().delete("/researchers/hana").status() == 204
    expect second.get("/researchers").status() == 401
    expect admin().post("/researchers/hana/key", "").status() == 404
  })
}
