import tasks
import server/scenarios { TestClient, kill, move_clock, start }
import ./campus {
  add_machine, add_researcher, ask, ask_with_save, class, go_to, set_link, set_room, shown,
  shown_time, submit, upload_large, upload_units, uptime_of, with_server,
}
import ./examples { march }

with scenarios

data Scene { hana: TestClient, id: Text, first: TestClient, spare: TestClient }

// It's noon. Of a job's 600 minutes, the machine in the lab has uploaded 100 and saved 160. The
// spare one is in a room with no classes.
fn under_way(spare_speed: Int = 100, estimated_bytes: Int = 0) -> Scene {
  set_room("lab", [])
  set_room("annex", [])
  (hana, first) = (add_researcher("hana"), add_machine("first", "lab"))
  id = submit(hana, checkpoint_bytes: estimated_bytes)
  _ = ask(first)
  _ = upload_units(first, id, 1, 100)
  _ = ask_with_save(first, id, 1, 160)
  Scene { hana, id, first, spare: add_machine("spare", "annex", spare_speed) }
}

// Keeps the spare machine checking in for a while, and returns whether it was given the job.
fn Scene.moves_within(self, minutes: Int) -> Bool {
  for _ in 0..minutes / 2 {
    move_clock(2m)
    if ask(@spare).contains(@id) { return true }
  }

  false
}

// Returns a time in the job's report, without its seconds.
fn Scene.minute_of(self, field: Str) -> Moment { shown_time(@hana, @id, field).round_down(1m) }

test "a job stays with a machine that's running it, however fast the other is" {
  with_server(() => {
    scene = under_way(spare_speed: 10_000)
    expect not scene.moves_within(2)
    expect shown(scene.hana, scene.id, "status") == "running"
  })
}

test "a job waits out a short power cut, and loses nothing" {
  with_server(() => {
    scene = under_way()
    expect not scene.moves_within(20)
    expect shown(scene.hana, scene.id, "status") == "waiting"
      and shown(scene.hana, scene.id, "unsent_units") == "60"
    expect scene.minute_of("machine_expected_back") == march(1, 12h + 50m)
    expect scene.minute_of("expected_finish") == march(1, 20h + 11m)

    expect ask_with_save(scene.first, scene.id, 1, 160).int_at("plan.resume_from") == 160
    expect shown(scene.hana, scene.id, "status") == "running"
      and shown(scene.hana, scene.id, "lost_units") == "0"
  })
}

// A restart repeats 60 minutes of work, and takes a minute to download the checkpoint.
test "a job moves once the wait is expected to cost more, and the loss is reported" {
  with_server(() => {
    scene = under_way()
    expect not scene.moves_within(60)
    expect scene.moves_within(2)
    expect shown(scene.hana, scene.id, "runs.0.ending.kind") == "moved"
    expect scene.minute_of("runs.0.ending.finish_by_restarting") == march(1, 21h + 24m)
    expect scene.minute_of("runs.0.ending.finish_by_waiting") == march(1, 21h + 25m)
    expect shown(scene.hana, scene.id, "lost_units") == "60"
      and shown(scene.hana, scene.id, "runs.1.from_unit") == "100"

    // Only the first machine's link had been down, and it had gone on working.
    expect upload_units(scene.first, scene.id, 1, 222).status() == 409
    expect ask_with_save(scene.first, scene.id, 1, 222).text_at("plan.action") == "idle"
    expect upload_units(scene.spare, scene.id, 2, 600).status() == 200
    expect shown(scene.hana, scene.id, "lost_units") == "122"
    expect shown(scene.hana, scene.id, "runs.0.credited_units") == "100"
    expect shown(scene.hana, scene.id, "runs.1.credited_units") == "500"
  })
}

test "a job waits for a short class, and moves for a long one" {
  with_server(() => {
    scene = under_way()
    set_room("lab", [class("monday", "12:00", "13:00")])
    expect not scene.moves_within(2)
    set_room("lab", [class("monday", "12:00", "14:00")])
    expect scene.moves_within(2)
  })
}

test "a job doesn't move to a room whose own classes would hold it up for longer" {
  with_server(() => {
    scene = under_way()
    set_room("lab", [class("monday", "12:00", "14:00")])
    set_room("annex", [class("monday", "15:00", "17:00")])
    expect not scene.moves_within(2)
  })
}

// At the estimate of 1 GiB, the download alone would take over 18 hours.
test "a move goes by the size of the uploaded checkpoint, and not by the researcher's estimate" {
  with_server(() => {
    scene = under_way(estimated_bytes: 1 << 30)
    set_room("lab", [class("monday", "12:00", "14:00")])
    expect scene.moves_within(2)
    expect scene.minute_of("runs.0.ending.finish_by_restarting") == march(1, 20h + 24m)
  })
}

// Waiting finishes at 22:21. A restart has 499 minutes of work between its two transfers.
test "a restart's transfers go over the link of the machine that asks" {
  with_server(() => {
    scene = under_way()
    upload_large(scene.first, scene.id, 1, 101)
    set_room("lab", [class("monday", "12:00", "15:00")])
    set_link("spare", 1)
    expect not scene.moves_within(2)

    set_link("spare", 2)
    expect scene.moves_within(2)
    expect scene.minute_of("runs.0.ending.finish_by_restarting") == march(1, 22h + 5m)
    expect scene.minute_of("runs.0.ending.finish_by_waiting") == march(1, 22h + 21m)
  })
}

// A restart finishes at 23:43. Waiting finishes at 23:00, or 101 minutes later with a download.
test "waiting includes the download, if the job's own machine has lost its copy" {
  with_server(() => {
    scene = under_way()
    upload_large(scene.first, scene.id, 1, 101)
    for name in ["first", "spare"] { set_link(name, 1) }
    set_room("lab", [class("monday", "12:00", "13:00")])
    _ = ask_with_save(scene.first, scene.id, 1, 101)
    expect not scene.moves_within(2)

    _ = ask(scene.first)
    expect scene.moves_within(2)
    expect scene.minute_of("runs.0.ending.finish_by_waiting") == march(2, 41m)
  })
}

test "a student's time at a machine counts as one absence, though the machine keeps checking in" {
  with_server(() => {
    scene = under_way()
    for _ in 0..30 {
      _ = ask_with_save(scene.first, scene.id, 1, 160, in_use: true)
      expect not scene.moves_within(2)
    }

    _ = ask_with_save(scene.first, scene.id, 1, 160, in_use: true)
    expect scene.minute_of("machine_expected_back") == march(1, 14h)
    expect scene.moves_within(2)
  })
}

// Its students have stayed 20 minutes each, and the power is off from 19:00 to midnight.
test "a student who switches a machine on after a cut is expected to stay as long as others do" {
  with_server(() => {
    set_room("lab", [])
    (hana, pc1) = (add_researcher("hana"), add_machine("pc1", "lab"))
    pc2 = add_machine("pc2", "lab")
    id = submit(hana)
    var units = 0
    for minute in 0..=360 {
      go_to(march(1, 13h + 1m * minute))
      in_use = minute < 180 and 31 <= minute % 60 <= 49
      if minute > 0 and not in_use { units = min(units + 1, 300) }
      _ = ask_with_save(pc1, id, 1, units, in_use)
    }

    for minute in 0..=10 {
      go_to(march(2, 1m * minute))
      _ = ask_with_save(pc1, id, 1, 300, in_use: true, restarted: minute == 0)
    }

    expect shown_time(hana, id, "machine_expected_back") == march(2, 20m)
    expect ask(pc2).text_at("plan.action") == "idle"
    expect hana.get("/jobs/{id}").int_at("lost_units") == 0
  })
}

test "after the server's own outage, a machine has time to check in before its job moves" {
  with_server(() => {
    scene = under_way()
    kill()
    move_clock(5h)
    start([])
    expect not scene.moves_within(2)
    expect scene.moves_within(2)
  })
}

test "a server that comes back during a class doesn't hold its own outage against the machine" {
  with_server(() => {
    scene = under_way()
    set_room("lab", [class("monday", "16:30", "17:30")])
    kill()
    move_clock(5h)
    start([])
    expect not scene.moves_within(2)
    expect shown_time(scene.hana, scene.id, "machine_expected_back") == march(1, 17h + 30m)
    expect scene.moves_within(2)
  })
}

// The machine finished the job while the server was down, and only has to upload the result.
test "the server's outage doesn't count as time that a student has been at a machine" {
  with_server(() => {
    scene = under_way()
    _ = upload_units(scene.first, scene.id, 1, 500)
    kill()
    move_clock(5h)
    start([])
    _ = ask_with_save(scene.first, scene.id, 1, 600, in_use: true)
    expect not scene.moves_within(2)

    _ = ask_with_save(scene.first, scene.id, 1, 600)
    expect uptime_of("first") == 100
  })
}

// The server runs throughout, but nobody can reach it. The machine finishes the job meanwhile.
test "when the network comes back, the first machine to check in doesn't take another's job" {
  with_server(() => {
    scene = under_way()
    _ = upload_units(scene.first, scene.id, 1, 500)
    expect not scene.moves_within(2)
    move_clock(5h)
    expect not scene.moves_within(2)

    move_clock(30s)
    expect ask_with_save(scene.first, scene.id, 1, 600).text_at("plan.action") == "run"
    expect shown(scene.hana, scene.id, "lost_units") == "0"
  })
}

test "if a machine returns just as another asks for its job, only one of them runs it" {
  with_server(() => {
    scene = under_way()
    move_clock(5h)
    (returned, asked) = simulate(
      only: [],
      () => tasks.all(() => ask_with_save(scene.first, scene.id, 1, 160), () => ask(scene.spare)),
    )

    expect returned.contains(scene.id) != asked.contains(scene.id)
    expect shown(scene.hana, scene.id, "lost_units")
      == if asked.contains(scene.id) { "60" } else { "0" }
  })
}

test "a tie means waiting" {
  noon = march(1, 12h)
  expect weigh(noon, noon) is none
  expect weigh(noon, noon + 1s) is not none and weigh(noon, none) is not none
}
