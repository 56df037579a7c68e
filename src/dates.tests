// How the calendar changes plans and reports, through the real server. Entries are in campus time,
// and replies show times three hours earlier.
import server/scenarios { Reply, TestClient, move_clock }
import ./campus { add_machine, add_researcher, admin, class, report, set_entry, set_link }
import ./campus { new_job, set_room, with_server }
import ./timetable { Day }

with scenarios

data Scene { hana: TestClient, pc1: TestClient, pc2: TestClient }

// pc1 is in the lab, which has a class each morning from Monday on. pc2's room has none.
fn two_rooms(class_days: Int = 5) -> Scene {
  set_room("lab", Day.all.first_items(class_days).map(day => class(day.name, "08:00", "12:00")))
  set_room("annex", [])
  (pc1, pc2) = (add_machine("pc1", "lab"), add_machine("pc2", "annex"))
  for name in ["pc1", "pc2"] { set_link(name, 20_000) }
  Scene { hana: add_researcher("hana"), pc1, pc2 }
}

// A transfer of its checkpoint is allowed 61 seconds.
fn Scene.submit(self, units: Int = 600, seconds_per_unit: Int = 60) -> Text {
  @hana.post("/jobs", new_job(units, 1_000, seconds_per_unit)).text_at("id")
}

fn Scene.shown(self, id: Str, field: Str) -> Text { @hana.get("/jobs/{id}").text_at(field) }

fn ask(pc: TestClient) -> Reply { pc.post("/check-in", `{}`) }

// Has a machine check in each minute with one more unit saved, and returns its last plan.
fn work(pc: TestClient, id: Str, minutes: Int) -> Reply {
  for units in 1..minutes {
    move_clock(1m)
    expect report(pc, id, 1, units).text_at("plan.action") == "run"
  }

  move_clock(1m)
  report(pc, id, 1, minutes)
}

fn machine(name: Str, field: Str) -> Text { admin().get("/machines/{name}").text_at(field) }

fn utc(time: Str) -> Text { "2027-{time}.000Z" }

test "a machine stops for a dated class in its room, and keeps its job" {
  with_server(() => {
    scene = two_rooms()
    set_entry("exam", "class", "2027-03-01T14:00", "2027-03-01T16:00", ["lab"])
    id = scene.submit()
    expect ask(scene.pc1).text_at("plan.stop_at") == utc("03-01T11:00:00")

    paused = work(scene.pc1, id, minutes: 120)
    expect paused.text_at("plan.action") == "pause" and paused.text_at("plan.reason") == "class"
    expect machine("pc1", "condition") == "in_class" and scene.shown(id, "status") == "waiting"
    expect machine("pc2", "condition") == "silent"
  })
}

test "a holiday cancels weekly classes for the time that it covers, but not a dated one" {
  with_server(() => {
    scene = two_rooms()
    set_entry("adwa", "holiday", "2027-03-02T00:00", "2027-03-03T10:00")
    _ = scene.submit()
    expect ask(scene.pc1).text_at("plan.stop_at") == utc("03-03T07:00:00")

    set_entry("exam", "class", "2027-03-02T09:00", "2027-03-02T11:00", ["lab"])
    expect ask(scene.pc1).text_at("plan.stop_at") == utc("03-02T06:00:00")

    for name in ["adwa", "exam"] { _ = admin().delete("/calendar/{name}") }
    expect ask(scene.pc1).text_at("plan.stop_at") == utc("03-02T05:00:00")
  })
}

test "a plan in a long break reaches a week ahead" {
  with_server(() => {
    scene = two_rooms()
    set_entry("break", "holiday", "2027-03-01T00:00", "2027-06-01T00:00")
    _ = scene.submit()
    expect ask(scene.pc1).text_at("plan.stop_at") == utc("03-08T09:00:00")
  })
}

test "an entry for every room shows at once, even in a room that's added later" {
  with_server(() => {
    scene = two_rooms()
    id = scene.submit()
    _ = ask(scene.pc1)
    set_entry("exam", "class", "2027-03-01T12:00", "2027-03-01T13:00")
    expect scene.shown(id, "status") == "waiting"
    set_room("attic", [])
    _ = add_machine("pc3", "attic")
    expect machine("pc3", "condition") == "in_class"

    _ = admin().delete("/calendar/exam")
    expect scene.shown(id, "status") == "running" and ask(scene.pc1).int_at("plan.run") == 1
  })
}
