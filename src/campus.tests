// What the scenes share. Each runs the real server on a simulated network, disk and clock, and
// begins on Monday 2027-03-01 at noon. Scenes tell time as the campus does, by `march`.
import json
import time
import server/scenarios { Reply, TestClient, as_user, move_clock }
import ./examples { march }
import ./main
import ./pattern { Span }

pub const first_noon = march(1, 12h)

const admin_token = "the-registrar's-long-token"

pub fn with_server(scene: fn()) {
  scenarios.run(main.main, settings: ["ADMIN_TOKENS=registrar:{admin_token}"], scene)
}

// The same server, where a researcher may keep only 10,000 bytes of checkpoints.
pub fn with_small_quota(scene: fn()) {
  scenarios.run(serve_small_quota, settings: ["ADMIN_TOKENS=registrar:{admin_token}"], scene)
}

fn serve_small_quota() -> u8 {
  main.serve(quota: 10_000) catch _ { return 1 }
  0
}

// Sets the clock. Each call takes a little time, so this goes to the middle of the second.
pub fn go_to(moment: Moment) { move_clock(moment + 500ms - Clock.now()) }

// Reads a time from a reply, which has to give it in UTC and with a fraction.
pub fn time_in(reply: Reply, field: Str) -> Moment {
  text = reply.text_at(field)
  moment = time.parse(text) else panic("{field} is a time")
  expect text == "{moment}"
  moment
}

pub fn admin() -> TestClient {
  as_user("registrar").with_header("authorization", "Bearer {admin_token}")
}

// Returns the JSON for one class.
pub fn class(day: Str, starts: Str, ends: Str) -> Text {
  "\{\"day\":\"{day}\",\"starts\":\"{starts}\",\"ends\":\"{ends}\"}"
}

pub fn timetable(classes: [Text]) -> Text { "\{\"classes\":[{classes.join(",")}]}" }

pub fn set_room(name: Str, classes: [Text]) {
  expect admin().put("/rooms/{name}", timetable(classes)).status() == 200
}

// Returns the JSON for an entry in the calendar. With no rooms, it's for all of them.
pub fn entry(kind: Str, starts: Str, ends: Str, rooms: [Text] = []) -> Text {
  fields = json.object().put("kind", kind).put("starts", starts).put("ends", ends)
  if rooms.is_empty() { fields.finish() } else { fields.put("rooms", rooms).finish() }
}

pub fn set_entry(name: Str, kind: Str, starts: Str, ends: Str, rooms: [Text] = []) {
  expect admin().put("/calendar/{name}", entry(kind, starts, ends, rooms)).status() == 200
}

pub fn add_researcher(name: Str) -> TestClient {
  as_user(name).with_login(admin().post("/researchers", json.object().put("name", name).finish()))
}

// None lifts the limit.
pub fn set_limit(researcher: Str, max_machines: Int?) {
  body = if max_machines is some(most) { "\{\"max_machines\":{most}}" } else { "\{}" }
  expect admin().put("/researchers/{researcher}/limit", body).status() == 200
}

// Returns the JSON that enrolls a machine, whose link carries 20 kB a second.
pub fn enrollment(name: Str, room: Str, speed_percent: Int = 100) -> Text {
  hardware = json.object().put("speed_percent", speed_percent).put("link_bytes_per_second", 20_000)
  json.object().put("name", name).put("room", room).object("hardware", hardware).finish()
}

pub fn add_machine(name: Str, room: Str, speed_percent: Int = 100) -> TestClient {
  as_user(name).with_login(admin().post("/machines", enrollment(name, room, speed_percent)))
}

pub fn condition_of(machine: Str) -> Text {
  admin().get("/machines/{machine}").text_at("condition")
}

pub fn uptime_of(machine: Str) -> Int {
  admin().get("/machines/{machine}").int_at("uptime_percent")
}

// Returns one of the quiet stretches that a machine is expected to have in the next week.
pub fn quiet_stretch(machine: Str, index: Int) -> Span {
  (reply, path) = (admin().get("/machines/{machine}"), "quiet_stretches.{index}")
  Span { start: time_in(reply, "{path}.start"), end: time_in(reply, "{path}.end") }
}

pub fn set_link(machine: Str, bytes_per_second: Int) {
  hardware = json.object().put("link_bytes_per_second", bytes_per_second).finish()
  expect admin().put("/machines/{machine}/hardware", hardware).status() == 200
}

// Returns the JSON for a job. As it stands, a transfer of its checkpoint is allowed 61 seconds.
pub fn new_job(
  units: Int = 600,
  checkpoint_bytes: Int = 1_000,
  seconds_per_unit: Int = 60,
) -> Text {
  json.object()
    .put("title", "teff yields")
    .put("command", "simulate --teff")
    .put("units", units)
    .put("seconds_per_unit", seconds_per_unit)
    .put("checkpoint_bytes", checkpoint_bytes)
    .finish()
}

// Returns the job's id.
pub fn submit(
  researcher: TestClient,
  units: Int = 600,
  checkpoint_bytes: Int = 1_000,
  seconds_per_unit: Int = 60,
) -> Text {
  researcher.post("/jobs", new_job(units, checkpoint_bytes, seconds_per_unit)).text_at("id")
}

// Returns a field of a job's report.
pub fn shown(owner: TestClient, id: Str, field: Str) -> Text {
  owner.get("/jobs/{id}").text_at(field)
}

// Returns a time in a job's report.
pub fn shown_time(owner: TestClient, id: Str, field: Str) -> Moment {
  time_in(owner.get("/jobs/{id}"), field)
}

// Checks in with nothing saved, and leaves out each field that's false.
pub fn ask(pc: TestClient, in_use: Bool = false, restarted: Bool = false) -> Reply {
  var body = json.object()
  if in_use { body = body.put("in_use", true) }
  if restarted { body = body.put("restarted", true) }
  pc.post("/check-in", body.finish())
}

pub fn ask_at(pc: TestClient, now: Moment, in_use: Bool = false, restarted: Bool = false) -> Reply {
  go_to(now)
  ask(pc, in_use, restarted)
}

// Checks in with a local save.
pub fn ask_with_save(
  pc: TestClient,
  id: Str,
  run: Int,
  units: Int,
  in_use: Bool = false,
  restarted: Bool = false,
) -> Reply {
  saved = json.object().put("job", id).put("run", run).put("units", units)
  body = json.object().object("saved", saved).put("in_use", in_use).put("restarted", restarted)
  pc.post("/check-in", body.finish())
}

// Has a machine begin a job's first run, and then check in each minute with one more unit saved. If
// `uploads`, it does that when it's told to. Returns its last plan, and all the others say to run.
pub fn work(pc: TestClient, id: Str, from: Moment, until: Moment, uploads: Bool) -> Reply {
  var plan = ask_at(pc, from)
  for units in 1..=(until - from) / 1m {
    expect plan.text_at("plan.action") == "run"
    now = from + 1m * units
    if uploads and plan.contains("upload_at") and time_in(plan, "plan.upload_at") < now {
      go_to(time_in(plan, "plan.upload_at"))
      path = "{checkpoint_path(id, 1)}?units={units - 1}"
      expect pc.put(path, "x".repeat(1_000), :text).status() == 200
    }

    go_to(now)
    plan = ask_with_save(pc, id, 1, units)
  }

  plan
}

pub fn give_up(pc: TestClient, id: Str, run: Int) -> Reply {
  pc.post("/jobs/{id}/runs/{run}/give-up", `{"reason":"out of memory"}`)
}

pub fn checkpoint_path(id: Str, run: Int) -> Text { "/jobs/{id}/runs/{run}/checkpoint" }

pub fn upload_units(pc: TestClient, id: Str, run: Int, units: Int) -> Reply {
  pc.put("{checkpoint_path(id, run)}?units={units}", "state after {units}", :text)
}

// Uploads 4,800 bytes. At one byte a second, a transfer of that is allowed 101 minutes.
pub fn upload_large(pc: TestClient, id: Str, run: Int, units: Int) {
  path = "{checkpoint_path(id, run)}?units={units}"
  expect pc.put(path, "x".repeat(4_800), :text).status() == 200
}
