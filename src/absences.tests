// Plans and reports around a machine's absences, through the real server.
import random
import server/scenarios { TestClient, kill, power_loss, send_sigterm, start }
import ./campus {
  add_machine, add_researcher, admin, ask_at, first_noon, go_to, set_entry, set_room, shown,
  shown_time, submit, time_in, uptime_of, with_server, work,
}
import ./examples { march }
import ./history { History }
import ./pattern { Span }

with scenarios

// The server's outage isn't held against a machine that stays on. So this is as good as checking in
// every minute until then, and far cheaper.
fn stay_free(pc: TestClient, until: Moment) {
  kill()
  go_to(until)
  start([])
  _ = ask_at(pc, until)
}

// Has a machine be free from the first noon, but silent from 13:00 to 17:00 on some days.
fn miss_afternoons(pc: TestClient, days: [Int]) {
  _ = ask_at(pc, first_noon)
  for day in days {
    stay_free(pc, until: march(day, 13h))
    _ = ask_at(pc, march(day, 17h))
  }
}

test "an upload ends as an announced cut begins, in a usually busy time or just as one ends" {
  hour = each(16, 17)
  with_server(() => {
    set_room("lab", [])
    (pc1, hana) = (add_machine("pc1", "lab"), add_researcher("hana"))
    set_entry("cut", "power_cut", "2027-03-16T{hour}:00", "2027-03-17T12:00")
    miss_afternoons(pc1, days: [2, 9])
    stay_free(pc1, until: march(16, 9h))

    cut = march(16, 1h * hour)
    plan = work(pc1, submit(hana, 1_200), from: march(16, 9h), until: cut - 10m, uploads: true)
    expect time_in(plan, "plan.upload_at") == cut - 61s
  })
}

// Once its second absence has ended, pc2's afternoons off are a habit, and no longer lower its
// uptime.
test "the check-in that ends an absence gets the oldest job, by what's known once it has ended" {
  has_newer_job = each(true, false)
  with_server(() => {
    set_room("lab", [])
    (pc1, pc2) = (add_machine("pc1", "lab"), add_machine("pc2", "lab", speed_percent: 101))
    hana = add_researcher("hana")
    miss_afternoons(pc2, days: [2])
    stay_free(pc2, until: march(9, 13h))

    go_to(march(9, 16h + 59m))
    older = submit(hana, 1_200)
    expect ask_at(pc1, march(9, 16h + 59m)).text_at("plan.job") == older
    _ = ask_at(pc1, march(9, 17h), in_use: true)
    expect shown_time(hana, older, "expected_finish") == march(10, 13h + 61s)

    newer = if has_newer_job { some(submit(hana, 600)) } else { none }
    plan = ask_at(pc2, march(9, 17h))
    expect plan.text_at("plan.job") == older and plan.int_at("plan.run") == 2
    finish = shown_time(hana, older, "expected_finish")
    expect finish.round_down(1s) == march(10, 12h + 49m + 8s)
    if newer is some(id) { expect shown(hana, id, "status") == "queued" }
  })
}

test "a machine that leaves for its usual interruption is expected when that ends, throughout" {
  was_holiday = each(false, true)
  with_server(() => {
    set_room("lab", [])
    (pc1, pc2) = (add_machine("pc1", "lab"), add_machine("pc2", "lab", speed_percent: 90))
    hana = add_researcher("hana")
    if was_holiday {
      set_entry("break", "holiday", "2027-03-16T00:00", "2027-03-17T00:00")
    }

    miss_afternoons(pc1, days: if was_holiday { [2, 9, 16] } else { [2, 9] })
    stay_free(pc1, until: march(23, 9h))
    id = submit(hana, 1_200)
    _ = work(pc1, id, from: march(23, 9h), until: march(23, 13h), uploads: true)

    for clock in [13h + 5m, 14h, 16h + 30m] {
      go_to(march(23, clock))
      report = hana.get("/jobs/{id}")
      expect time_in(report, "machine_expected_back") == march(23, 17h)
      expect time_in(report, "expected_finish") == march(24, 9h + 61s)
    }

    expect ask_at(pc2, march(23, 16h + 30m)).text_at("plan.action") == "idle"
  })
}

// Has a machine miss its first eight hours, and then take a job of 100 hours. Returns the job's id.
fn take_long_job(pc: TestClient, researcher: TestClient) -> Text {
  _ = ask_at(pc, first_noon)
  id = submit(researcher, 6_000)
  expect ask_at(pc, march(1, 20h)).text_at("plan.job") == id
  id
}

test "a dead machine's uptime stays as it was, until it comes back" {
  with_server(() => {
    set_room("lab", [])
    (pc1, hana) = (add_machine("pc1", "lab"), add_researcher("hana"))
    id = take_long_job(pc1, hana)
    expect uptime_of("pc1") == 50
    expect shown_time(hana, id, "expected_finish") == march(10, 4h + 61s)

    go_to(march(2, 8h))
    report = hana.get("/jobs/{id}")
    expect uptime_of("pc1") == 50 and time_in(report, "machine_expected_back") == march(2, 20h)
    expect time_in(report, "expected_finish") == march(11, 4h + 61s)

    go_to(march(4, 19h))
    expect uptime_of("pc1") == 50
    _ = ask_at(pc1, march(4, 19h))
    expect uptime_of("pc1") == 10
  })
}

test "a dead machine's job moves as soon as a slower machine would finish first" {
  with_server(() => {
    set_room("lab", [])
    (pc1, pc2) = (add_machine("pc1", "lab"), add_machine("pc2", "lab", speed_percent: 48))
    id = take_long_job(pc1, add_researcher("hana"))
    for minute in 0..=8 * 60 + 20 {
      expect ask_at(pc2, march(1, 20h + 1m * minute)).text_at("plan.action") == "idle"
    }

    expect ask_at(pc2, march(2, 4h + 21m)).text_at("plan.job") == id
  })
}

test "a silence that the server had watched outlasts a kill, and one that it hadn't is excused" {
  (last_heard, killed, uptime) = each((19h + 58m, 19h + 59m, 50), (12h + 2m, 12h + 2m, 100))
  with_server(() => {
    set_room("lab", [])
    (pc1, pc2) = (add_machine("pc1", "lab"), add_machine("pc2", "lab"))
    _ = ask_at(pc1, first_noon)
    for minute in 0..=(last_heard - 12h) / 1m { _ = ask_at(pc2, first_noon + 1m * minute) }
    go_to(march(1, killed))
    kill()
    go_to(march(1, 19h + 59m))
    start([])

    _ = ask_at(pc1, march(1, 20h))
    expect uptime_of("pc1") == uptime
  })
}

// Plain books on one machine's silences.
data Watch { pc: TestClient, history: History, last_seen: Moment, is_silent: Bool = false }

// The server finds out who's silent at each check-in, and when it's told to stop. It finds nobody
// silent in the three minutes after it starts.
fn look(edit watches: List<Watch>, now: Moment, started: Moment) {
  for edit watch in watches {
    if now - watch.last_seen > 3m and now - started > 3m { watch.is_silent = true }
  }
}

// The passer-by is retired after its one check-in, so that no machine's row shows when that was.
test "through any restarts, a gap between check-ins counts just if the machine was seen silent" {
  seed = each(0..25)
  with_server(() => {
    set_room("lab", [])
    var rng = random.new(u64(seed)), now = first_noon, started = first_noon
    var watches = List.filled_by(2, i => {
      Watch {
        pc: add_machine("pc{i}", "lab"),
        history: History { watched_since: now },
        last_seen: now,
      }
    })

    for watch in watches { _ = ask_at(watch.pc, now) }
    for _ in 0..30 {
      now += [1m, 1m, 2m, 3m, 4m, 2h][rng.below(6)]
      go_to(now)
      step = rng.below(6)
      if step != 3 and step != 4 { look(edit watches, now, started) }
      match step {
        0 | 1 => {
          edit watch = watches[step]
          _ = ask_at(watch.pc, now)
          if watch.is_silent {
            watch.history.record(Span { start: watch.last_seen, end: now }, [])
          }

          watch.last_seen = now
          watch.is_silent = false
          expect uptime_of("pc{step}") == watch.history.outlook([], [], now).uptime
        }
        2 => {
          _ = ask_at(add_machine("passer-by", "lab"), now)
          expect admin().delete("/machines/passer-by").status() == 204
        }
        else => {
          if step == 3 { kill() } else if step == 4 { power_loss() } else { send_sigterm() }
          now += [1m, 2h][rng.below(2)]
          go_to(now)
          start([])
          started = now
        }
      }
    }
  })
}
