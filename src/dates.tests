// How the calendar changes plans and reports, through the real server.
import time
import server/scenarios { TestClient, move_clock }
import ./campus {
  add_machine, add_researcher, admin, ask, ask_at, ask_with_save, class, condition_of, first_noon,
  quiet_stretch, set_entry, set_link, set_room, shown, shown_time, submit, time_in, uptime_of,
  with_server, work,
}
import ./examples { march }
import ./pattern { Span }
import ./timetable { Day }

with scenarios

data Scene { hana: TestClient, pc1: TestClient, pc2: TestClient }

// pc1 is in the lab, which has a class each morning from Monday on. pc2's room has none.
fn two_rooms(class_days: Int = 5) -> Scene {
  set_room("lab", Day.all.first_items(class_days).map(day => class(day.name, "08:00", "12:00")))
  set_room("annex", [])
  (pc1, pc2) = (add_machine("pc1", "lab"), add_machine("pc2", "annex"))
  Scene { hana: add_researcher("hana"), pc1, pc2 }
}

fn span(start: Moment, end: Moment) -> Span { Span { start, end } }

test "a machine stops for a dated class in its room, and keeps its job" {
  with_server(() => {
    scene = two_rooms()
    set_entry("exam", "class", "2027-03-01T14:00", "2027-03-01T16:00", ["lab"])
    id = submit(scene.hana)
    expect time_in(ask(scene.pc1), "plan.stop_at") == march(1, 14h)
    expect shown_time(scene.hana, id, "expected_finish") == march(2, 1m + 1s)

    paused = work(scene.pc1, id, from: first_noon, until: march(1, 14h), uploads: false)
    expect paused.text_at("plan.action") == "pause" and paused.text_at("plan.reason") == "class"
    expect condition_of("pc1") == "in_class" and shown(scene.hana, id, "status") == "waiting"
    expect shown_time(scene.hana, id, "machine_expected_back") == march(1, 16h)
    expect condition_of("pc2") == "silent"
    expect quiet_stretch("pc2", 0) == span(march(1, 14h), march(8, 14h))
  })
}

test "a holiday cancels weekly classes for the time that it covers, but not a dated one" {
  with_server(() => {
    scene = two_rooms()
    set_entry("adwa", "holiday", "2027-03-02T00:00", "2027-03-03T10:00")
    _ = submit(scene.hana)
    expect time_in(ask(scene.pc1), "plan.stop_at") == march(3, 10h)

    set_entry("exam", "class", "2027-03-02T09:00", "2027-03-02T11:00", ["lab"])
    expect time_in(ask(scene.pc1), "plan.stop_at") == march(2, 9h)
    expect quiet_stretch("pc1", 1) == span(march(2, 11h), march(3, 10h))

    for name in ["adwa", "exam"] { _ = admin().delete("/calendar/{name}") }
    expect time_in(ask(scene.pc1), "plan.stop_at") == march(2, 8h)
  })
}

test "a plan in a long break reaches a week ahead" {
  with_server(() => {
    scene = two_rooms()
    set_entry("break", "holiday", "2027-03-01T00:00", "2027-06-01T00:00")
    _ = submit(scene.hana)
    expect time_in(ask(scene.pc1), "plan.stop_at") == march(8, 12h)
  })
}

test "an entry for every room shows at once, even in a room that's added later" {
  with_server(() => {
    scene = two_rooms()
    id = submit(scene.hana)
    _ = ask(scene.pc1)
    set_entry("exam", "class", "2027-03-01T12:00", "2027-03-01T13:00")
    expect shown(scene.hana, id, "status") == "waiting"
    set_room("attic", [])
    _ = add_machine("pc3", "attic")
    expect condition_of("pc3") == "in_class"

    _ = admin().delete("/calendar/exam")
    expect shown(scene.hana, id, "status") == "running" and ask(scene.pc1).int_at("plan.run") == 1
  })
}

test "a machine uploads before an announced cut, and keeps its job if the power stays on" {
  with_server(() => {
    scene = two_rooms()
    set_entry("cut", "power_cut", "2027-03-01T12:30", "2027-03-01T18:00")
    id = submit(scene.hana)
    first = ask(scene.pc1)
    expect time_in(first, "plan.upload_at") == march(1, 12h + 28m + 59s)
    expect time_in(first, "plan.stop_at") == march(2, 8h)

    _ = work(scene.pc1, id, from: first_noon, until: march(1, 12h + 29m), uploads: false)
    move_clock(31m)
    expect shown_time(scene.hana, id, "machine_expected_back") == march(1, 18h)

    move_clock(1m)
    expect ask_with_save(scene.pc1, id, 1, 29, restarted: true).text_at("plan.action") == "run"
    expect shown(scene.hana, id, "status") == "running"
    _ = submit(scene.hana)
    expect ask(scene.pc2).text_at("plan.action") == "idle"
  })
}

test "a move is weighed with both rooms' calendars" {
  (ends, annex_has_class, moves) =
    each(("22:00", false, false), ("22:01", false, true), ("22:01", true, false))
  with_server(() => {
    scene = two_rooms()
    set_entry("exam", "class", "2027-03-01T17:00", "2027-03-01T{ends}", ["lab"])
    if annex_has_class {
      set_entry("night", "class", "2027-03-02T01:00", "2027-03-02T02:00", ["annex"])
    }

    id = submit(scene.hana)
    _ = work(scene.pc1, id, from: first_noon, until: march(1, 17h), uploads: false)
    expect ask(scene.pc2).text_at("plan.action") == if moves { "run" } else { "idle" }
    expect shown(scene.hana, id, "lost_units") == if moves { "300" } else { "0" }
    if not annex_has_class {
      expect shown_time(scene.hana, id, "expected_finish") == march(2, 3h + 1m + 1s)
    }
  })
}

test "a machine that's silent in a holiday is overdue for all of it" {
  with_server(() => {
    scene = two_rooms()
    set_entry("adwa", "holiday", "2027-03-02T00:00", "2027-03-03T00:00")
    id = submit(scene.hana, units: 6_000)
    last = work(scene.pc1, id, from: first_noon, until: march(2, 8h), uploads: false)
    expect last.text_at("plan.action") == "run"
    move_clock(3h)
    expect shown_time(scene.hana, id, "machine_expected_back") == march(2, 14h)
  })
}

test "a job that fits only in a holiday is given then, if it would finish" {
  units = each(1, 2)
  with_server(() => {
    scene = two_rooms(class_days: 7)
    id = submit(scene.hana, units, seconds_per_unit: 86_400)
    expect ask(scene.pc1).text_at("plan.action") == "idle"

    set_entry("adwa", "holiday", "2027-03-02T00:00", "2027-03-03T00:00")
    _ = ask(scene.pc1)
    if units == 1 {
      expect shown_time(scene.hana, id, "expected_finish") == march(2, 12h + 1m + 1s)
    } else {
      expect shown(scene.hana, id, "status") == "queued"
    }
  })
}

test "a forecast goes by dates that are months ahead" {
  with_server(() => {
    scene = two_rooms()
    id = submit(scene.hana, units: 100_000)
    _ = ask(scene.pc2)
    expect shown_time(scene.hana, id, "expected_finish") == time.parse("2027-05-09T22:41:01+03:00")
    set_entry("course", "class", "2027-04-01T00:00", "2027-07-30T00:00", ["annex"])
    expect shown_time(scene.hana, id, "expected_finish") == time.parse("2027-09-06T22:41:01+03:00")
  })
}

// At a byte a second, a transfer of 60,000 bytes is allowed nearly 21 hours.
test "a link is slow or not by the usual week alone" {
  (class_days, kind) = each((7, "holiday"), (5, "class"))
  with_server(() => {
    scene = two_rooms()
    id = submit(scene.hana, checkpoint_bytes: 60_000)
    _ = ask(scene.pc1)
    set_link("pc1", 1)
    set_room("lab", Day.all.first_items(class_days).map(day => class(day.name, "08:00", "12:00")))
    set_entry("month", kind, "2027-03-01T00:00", "2027-04-01T00:00")
    expect scene.hana.get("/jobs/{id}").contains("slow_link") == (class_days == 7)
  })
}

// It checks in every third minute, which is as good as every minute, and makes the test cheaper.
test "absences that are entered afterward are no longer learned from" {
  set_time_limit(120s)
  with_server(() => {
    scene = two_rooms()
    for minute in 12 * 60..=(14 * 24 + 12) * 60 by 3 {
      if minute / 1_440 is 1 | 8 and 13 * 60 < minute % 1_440 < 17 * 60 { continue }
      _ = ask_at(scene.pc2, march(1, 1m * minute))
    }

    for kind in ["class", "holiday", "power_cut"] {
      expect quiet_stretch("pc2", 0).end == march(16, 13h)
      expect quiet_stretch("pc2", 1).start == march(16, 17h)

      set_entry("first", kind, "2027-03-02T13:00", "2027-03-02T17:00")
      expect quiet_stretch("pc2", 0) == span(march(15, 12h), march(22, 12h))
      expect uptime_of("pc2") == 99
      set_entry("second", kind, "2027-03-09T13:00", "2027-03-09T17:00", ["annex"])
      expect uptime_of("pc2") == 100

      for name in ["first", "second"] { _ = admin().delete("/calendar/{name}") }
    }
  })
}

// pc1 checks in every minute on the two Tuesday mornings, and otherwise every third, to be cheaper.
test "a holiday frees a class's time from a habit, and leaves the rest of the habit" {
  set_time_limit(120s)
  with_server(() => {
    scene = two_rooms()
    for minute in 12 * 60..=(15 * 24 + 9) * 60 {
      (day, clock) = (1 + minute / 1_440, minute % 1_440)
      in_use = day is 2 | 9 and 7 * 60 + 50 < clock < 13 * 60
      if minute % 3 != 0 and not (day is 2 | 9 and 7 * 60 <= clock <= 13 * 60) { continue }
      _ = ask_at(scene.pc1, march(1, 1m * minute), in_use)
      if day != 15 or clock != 12 * 60 { continue }

      expect quiet_stretch("pc1", 0) == span(march(15, 12h), march(16, 7h + 50m))
      expect quiet_stretch("pc1", 1) == span(march(16, 13h), march(17, 8h))
      set_entry("break", "holiday", "2027-03-16T00:00", "2027-03-17T00:00")
      expect quiet_stretch("pc1", 0) == span(march(15, 12h), march(16, 7h + 50m))
      expect quiet_stretch("pc1", 1) == span(march(16, 8h), march(16, 12h))
      expect quiet_stretch("pc1", 2) == span(march(16, 13h), march(17, 8h))
    }

    id = submit(scene.hana)
    move_clock(1m)
    expect ask(scene.pc1).text_at("plan.job") == id
  })
}
