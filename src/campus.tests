// What the scenes share. Each runs the real server on a simulated network, disk and clock, and
// begins on Monday 2027-03-01 at noon. Scenes tell time as the campus does, by `march`.
import json
import time
import server/scenarios { Reply, TestClient, as_user, move_clock }
import ./main
import ./pattern { Span }

const admin_token = "the-registrar's-long-token"

pub fn with_server(scene: fn()) {
  scenarios.run(main.main, settings: ["ADMIN_TOKENS=registrar:{admin_token}"], scene)
}

// The same server, where a researcher may keep only 10,000 bytes of checkpoints.
pub fn with_small_quota(scene: fn()) {
  scenarios.run(serve_small_quota, settings: ["ADMIN_TOKENS=registrar:{admin_token}"], scene)
}

fn serve_small_quota() -> u8 {
  main.serve(quota: 10_000) catch _ { return 1 }
  0
}

// Sets the clock. Each call takes a little time, so this goes to the middle of the second.
pub fn go_to(moment: Moment) { move_clock(moment + 500ms - Clock.now()) }

// Reads a time from a reply, which has to give it in UTC and with a fraction.
pub fn time_in(reply: Reply, field: Str) -> Moment {
  text = reply.text_at(field)
  moment = time.parse(text) else panic("{field} is a time")
  expect text == "{moment}"
  moment
}

pub fn admin() -> TestClient {
  as_user("registrar").with_header("authorization", "Bearer {admin_token}")
}

// Returns the JSON for one class.
pub fn class(day: Str, starts: Str, ends: Str) -> Text {
  "\{\"day\":\"{day}\",\"starts\":\"{starts}\",\"ends\":\"{ends}\"}"
}

pub fn timetable(classes: [Text]) -> Text { "\{\"classes\":[{classes.join(",")}]}" }

pub fn set_room(name: Str, classes: [Text]) {
  expect admin().put("/rooms/{name}", timetable(classes)).status() == 200
}

// Returns the JSON for an entry in the calendar. With no rooms, it's for all of them.
pub fn entry(kind: Str, starts: Str, ends: Str, rooms: [Text] = []) -> Text {
  fields = json.object().put("kind", kind).put("starts", starts).put("ends", ends)
  if rooms.is_empty() { fields.finish() } else { fields.put("rooms", rooms).finish() }
}

pub fn set_entry(name: Str, kind: Str, starts: Str, ends: Str, rooms: [Text] = []) {
  expect admin().put("/calendar/{name}", entry(kind, starts, ends, rooms)).status() == 200
}

pub fn add_researcher(name: Str) -> TestClient {
  as_user(name).with_login(admin().post("/researchers", json.object().put("name", name).finish()))
}

// None lifts the limit.
pub fn set_limit(researcher: Str, max_machines: Int?) {
  body = if max_machines is some(most) { "\{\"max_machines\":{most}}" } else { "\{}" }
  expect admin().put("/researchers/{researcher}/limit", body).status() == 200
}

// Returns the JSON that enrolls a machine, whose link carries 10 kB a second.
pub fn enrollment(name: Str, room: Str, speed_percent: Int = 100) -> Text {
  hardware = json.object().put("speed_percent", speed_percent).put("link_bytes_per_second", 10_000)
  json.object().put("name", name).put("room", room).object("hardware", hardware).finish()
}

pub fn add_machine(name: Str, room: Str, speed_percent: Int = 100) -> TestClient {
  as_user(name).with_login(admin().post("/machines", enrollment(name, room, speed_percent)))
}

// Returns one of the quiet stretches that a machine is expected to have in the next week.
pub fn quiet_stretch(machine: Str, index: Int) -> Span {
  (shown, path) = (admin().get("/machines/{machine}"), "quiet_stretches.{index}")
  Span { start: time_in(shown, "{path}.start"), end: time_in(shown, "{path}.end") }
}

pub fn set_link(machine: Str, bytes_per_second: Int) {
  hardware = json.object().put("link_bytes_per_second", bytes_per_second).finish()
  expect admin().put("/machines/{machine}/hardware", hardware).status() == 200
}

// Returns the JSON for a job.
pub fn new_job(units: Int = 600, checkpoint_bytes: Int = 0, seconds_per_unit: Int = 60) -> Text {
  json.object()
    .put("title", "teff yields")
    .put("command", "simulate --teff")
    .put("units", units)
    .put("seconds_per_unit", seconds_per_unit)
    .put("checkpoint_bytes", checkpoint_bytes)
    .finish()
}

// Submits a job whose units take a minute each, and returns its id.
pub fn submit(researcher: TestClient, units: Int = 600, checkpoint_bytes: Int = 0) -> Text {
  researcher.post("/jobs", new_job(units, checkpoint_bytes)).text_at("id")
}

// Returns a time in a job's report.
pub fn shown_time(owner: TestClient, id: Str, field: Str) -> Moment {
  time_in(owner.get("/jobs/{id}"), field)
}

// Checks in with a local save.
pub fn report(
  pc: TestClient,
  id: Str,
  run: Int,
  units: Int,
  in_use: Bool = false,
  restarted: Bool = false,
) -> Reply {
  saved = json.object().put("job", id).put("run", run).put("units", units)
  body = json.object().object("saved", saved).put("in_use", in_use).put("restarted", restarted)
  pc.post("/check-in", body.finish())
}

pub fn crash(pc: TestClient, id: Str, run: Int) -> Reply {
  pc.post("/jobs/{id}/runs/{run}/give-up", `{"reason":"out of memory"}`)
}

pub fn checkpoint_path(id: Str, run: Int) -> Text { "/jobs/{id}/runs/{run}/checkpoint" }

pub fn upload_units(pc: TestClient, id: Str, run: Int, units: Int) -> Reply {
  pc.put("{checkpoint_path(id, run)}?units={units}", "state after {units}", :text)
}

// Uploads 4,800 bytes. At one byte a second, a transfer of that is allowed 101 minutes.
pub fn upload_large(pc: TestClient, id: Str, run: Int, units: Int) {
  path = "{checkpoint_path(id, run)}?units={units}"
  expect pc.put(path, "x".repeat(4_800), :text).status() == 200
}
