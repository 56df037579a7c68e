import server/scenarios { move_clock }
import ./campus { add_machine, admin, ask, enrollment, set_room, uptime_of, with_server }

with scenarios

test "a machine needs a room with a timetable, and a name of its own" {
  with_server(() => {
    expect admin().post("/machines", enrollment("pc1", "lab")).text_at("error") == "unknown_room"
    set_room("lab", [])
    expect admin().post("/machines", enrollment("pc1", "lab")).status() == 201
    expect admin().post("/machines", enrollment("pc1", "lab")).text_at("error") == "name_taken"
  })
}

test "machines are listed in pages, with their latest hardware" {
  with_server(() => {
    set_room("lab", [])
    for name in ["pc1", "pc2"] { _ = add_machine(name, "lab") }
    expect admin().put("/machines/pc2/hardware", `{"link_bytes_per_second":0}`).status() == 400
    expect admin().put("/machines/pc2/hardware", `{"link_bytes_per_second":7}`).status() == 200

    first = admin().get("/machines?limit=1")
    expect first.text_at("machines.0.name") == "pc1"
    second = admin().get("/machines?limit=1&from={first.text_at("next")}")
    expect second.int_at("machines.0.hardware.link_bytes_per_second") == 7
  })
}

test "a retired machine's key stops working" {
  with_server(() => {
    set_room("lab", [])
    pc = add_machine("pc1", "lab")
    expect pc.get("/machines").status() == 403
    expect admin().delete("/machines/pc1").status() == 204
    expect pc.get("/machines").status() == 401
    expect admin().get("/machines/pc1").status() == 404
  })
}

test "a machine doesn't inherit the interruptions of a retired one with its name" {
  with_server(() => {
    set_room("lab", [])
    pc = add_machine("pc1", "lab")
    _ = ask(pc)
    move_clock(8h)
    _ = ask(pc)
    _ = admin().delete("/machines/pc1")
    _ = add_machine("pc1", "lab")
    expect uptime_of("pc1") == 100
  })
}
