// A machine's absences: how they're noticed, what's learned from them, and how they change plans
// and reports.
import random
import server/scenarios { TestClient, kill, move_clock, power_loss, send_sigterm, start }
import ./campus {
  add_machine, add_researcher, admin, ask, ask_at, class, condition_of, first_noon, go_to,
  quiet_stretch, set_entry, set_room, shown, shown_time, submit, time_in, uptime_of, with_server,
  work,
}
import ./examples { at, enroll, free_at, lab_with, lecture, march, small_job }
import ./pattern { Span }
import ./week { one_week }

with scenarios

test "a machine's condition follows its check-ins and its room's timetable" {
  with_server(() => {
    set_room("lab", [class("monday", "13:00", "14:00")])
    pc = add_machine("pc", "lab")
    _ = ask(pc, in_use: true)
    expect condition_of("pc") == "in_use"
    _ = ask(pc)
    move_clock(2m)
    expect condition_of("pc") == "free"
    move_clock(2m)
    expect condition_of("pc") == "silent"
    move_clock(1h)
    expect condition_of("pc") == "in_class"
  })
}

test "quiet stretches are learned from the timetable and from students who come each week" {
  with_server(() => {
    set_room("lab", [class("monday", "14:00", "16:00")])
    pc = add_machine("pc", "lab")
    _ = ask(pc)
    expect quiet_stretch("pc", 0).start.round_down(1m) == march(1, 12h)
    expect quiet_stretch("pc", 0).end == march(1, 14h)

    // The server is down for the rest of each week, so that the machine needn't keep checking in.
    for _ in 0..2 {
      _ = ask(pc, in_use: true)
      move_clock(29m)
      _ = ask(pc)
      kill()
      move_clock(168h - 29m)
      start([])
      _ = ask(pc)
    }

    expect quiet_stretch("pc", 0).start == march(15, 12h + 30m)
    expect quiet_stretch("pc", 0).end == march(15, 14h)
  })
}

test "a machine that's switched off for a class isn't marked down, even once the class is dropped" {
  with_server(() => {
    set_room("lab", [class("monday", "12:01", "14:00")])
    pc = add_machine("pc", "lab")
    _ = ask(pc)
    move_clock(2h)
    _ = ask(pc, restarted: true)
    set_room("lab", [])
    expect uptime_of("pc") == 100
  })
}

test "a machine still goes silent if the clock is set back to before the server started" {
  with_server(() => {
    set_room("lab", [])
    pc = add_machine("pc", "lab")
    move_clock(-2h)
    _ = ask(pc)
    move_clock(4m)
    expect condition_of("pc") == "silent"
  })
}

test "a power cut that stops the server counts only against machines that it stopped too" {
  with_server(() => {
    set_room("lab", [])
    (pc, other) = (add_machine("pc", "lab"), add_machine("other", "lab"))
    for machine in [pc, other] { _ = ask(machine) }
    kill()
    move_clock(2h)
    start([])
    expect condition_of("pc") == "free"

    _ = ask(pc, restarted: true)
    _ = ask(other)
    expect 80 <= uptime_of("pc") <= 81
    expect uptime_of("other") == 100
  })
}

// An absence that outlasts all the earlier ones is expected to go on as long again, and one that
// has just begun is expected to end at once.
test "a student's time is one absence through a restart, but not through a silence" {
  (restarts, last_gap, back) = each(
    (false, 3m, march(1, 14h)),
    (true, 3m, march(1, 14h)),
    (false, 3m + 1s, march(1, 13h + 1s)),
  )
  with_server(() => {
    set_room("lab", [])
    (pc1, hana) = (add_machine("pc1", "lab"), add_researcher("hana"))
    id = submit(hana)
    expect ask_at(pc1, first_noon).text_at("plan.job") == id
    for minute in 3..60 by 3 {
      _ = ask_at(pc1, first_noon + 1m * minute, in_use: true, restarted: restarts and minute == 30)
    }

    _ = ask_at(pc1, first_noon + 57m + last_gap, in_use: true)
    expect shown_time(hana, id, "machine_expected_back") == back
  })
}

// The server's outage isn't held against a machine that stays on. So this is as good as checking in
// every minute until then, and far cheaper.
fn stay_free(pc: TestClient, until: Moment) {
  kill()
  go_to(until)
  start([])
  _ = ask_at(pc, until)
}

// Has a machine be free from the first noon, but silent from 13:00 to 17:00 on some days.
fn miss_afternoons(pc: TestClient, days: [Int]) {
  _ = ask_at(pc, first_noon)
  for day in days {
    stay_free(pc, until: march(day, 13h))
    _ = ask_at(pc, march(day, 17h))
  }
}

test "an upload ends as an announced cut begins, in a usually busy time or just as one ends" {
  hour = each(16, 17)
  with_server(() => {
    set_room("lab", [])
    (pc1, hana) = (add_machine("pc1", "lab"), add_researcher("hana"))
    set_entry("cut", "power_cut", "2027-03-16T{hour}:00", "2027-03-17T12:00")
    miss_afternoons(pc1, days: [2, 9])
    stay_free(pc1, until: march(16, 9h))

    cut = march(16, 1h * hour)
    plan = work(pc1, submit(hana, 1_200), from: march(16, 9h), until: cut - 10m, uploads: true)
    expect time_in(plan, "plan.upload_at") == cut - 61s
  })
}

// Once its second absence has ended, pc2's afternoons off are a habit, and no longer lower its
// uptime.
test "the check-in that ends an absence gets the oldest job, by what's known once it has ended" {
  has_newer_job = each(true, false)
  with_server(() => {
    set_room("lab", [])
    (pc1, pc2) = (add_machine("pc1", "lab"), add_machine("pc2", "lab", speed_percent: 101))
    hana = add_researcher("hana")
    miss_afternoons(pc2, days: [2])
    stay_free(pc2, until: march(9, 13h))

    go_to(march(9, 16h + 59m))
    older = submit(hana, 1_200)
    expect ask_at(pc1, march(9, 16h + 59m)).text_at("plan.job") == older
    _ = ask_at(pc1, march(9, 17h), in_use: true)
    expect shown_time(hana, older, "expected_finish") == march(10, 13h + 61s)

    newer = if has_newer_job { some(submit(hana, 600)) } else { none }
    plan = ask_at(pc2, march(9, 17h))
    expect plan.text_at("plan.job") == older and plan.int_at("plan.run") == 2
    finish = shown_time(hana, older, "expected_finish")
    expect finish.round_down(1s) == march(10, 12h + 49m + 8s)
    if newer is some(id) { expect shown(hana, id, "status") == "queued" }
  })
}

test "a machine that leaves for its usual interruption is expected when that ends, throughout" {
  was_holiday = each(false, true)
  with_server(() => {
    set_room("lab", [])
    (pc1, pc2) = (add_machine("pc1", "lab"), add_machine("pc2", "lab", speed_percent: 90))
    hana = add_researcher("hana")
    if was_holiday {
      set_entry("break", "holiday", "2027-03-16T00:00", "2027-03-17T00:00")
    }

    miss_afternoons(pc1, days: if was_holiday { [2, 9, 16] } else { [2, 9] })
    stay_free(pc1, until: march(23, 9h))
    id = submit(hana, 1_200)
    _ = work(pc1, id, from: march(23, 9h), until: march(23, 13h), uploads: true)

    for clock in [13h + 5m, 14h, 16h + 30m] {
      go_to(march(23, clock))
      report = hana.get("/jobs/{id}")
      expect time_in(report, "machine_expected_back") == march(23, 17h)
      expect time_in(report, "expected_finish") == march(24, 9h + 61s)
    }

    expect ask_at(pc2, march(23, 16h + 30m)).text_at("plan.action") == "idle"
  })
}

// Has a machine miss its first eight hours, and then take a job of 100 hours. Returns the job's id.
fn take_long_job(pc: TestClient, researcher: TestClient) -> Text {
  _ = ask_at(pc, first_noon)
  id = submit(researcher, 6_000)
  expect ask_at(pc, march(1, 20h)).text_at("plan.job") == id
  id
}

test "a dead machine's uptime stays as it was, until it comes back" {
  with_server(() => {
    set_room("lab", [])
    (pc1, hana) = (add_machine("pc1", "lab"), add_researcher("hana"))
    id = take_long_job(pc1, hana)
    expect uptime_of("pc1") == 50
    expect shown_time(hana, id, "expected_finish") == march(10, 4h + 61s)

    go_to(march(2, 8h))
    report = hana.get("/jobs/{id}")
    expect uptime_of("pc1") == 50 and time_in(report, "machine_expected_back") == march(2, 20h)
    expect time_in(report, "expected_finish") == march(11, 4h + 61s)

    go_to(march(4, 19h))
    expect uptime_of("pc1") == 50
    _ = ask_at(pc1, march(4, 19h))
    expect uptime_of("pc1") == 10
  })
}

test "a dead machine's job moves as soon as a slower machine would finish first" {
  with_server(() => {
    set_room("lab", [])
    (pc1, pc2) = (add_machine("pc1", "lab"), add_machine("pc2", "lab", speed_percent: 48))
    id = take_long_job(pc1, add_researcher("hana"))
    for minute in 0..=8 * 60 + 20 {
      expect ask_at(pc2, march(1, 20h + 1m * minute)).text_at("plan.action") == "idle"
    }

    expect ask_at(pc2, march(2, 4h + 21m)).text_at("plan.job") == id
  })
}

test "a silence that the server had watched outlasts a kill, and one that it hadn't is excused" {
  (last_heard, killed, uptime) = each((19h + 58m, 19h + 59m, 50), (12h + 2m, 12h + 2m, 100))
  with_server(() => {
    set_room("lab", [])
    (pc1, pc2) = (add_machine("pc1", "lab"), add_machine("pc2", "lab"))
    _ = ask_at(pc1, first_noon)
    for minute in 0..=(last_heard - 12h) / 1m { _ = ask_at(pc2, first_noon + 1m * minute) }
    go_to(march(1, killed))
    kill()
    go_to(march(1, 19h + 59m))
    start([])

    _ = ask_at(pc1, march(1, 20h))
    expect uptime_of("pc1") == uptime
  })
}

// Plain books on one machine's silences.
data Watch { pc: TestClient, history: History, last_seen: Moment, is_silent: Bool = false }

// The server finds out who's silent at each check-in, and when it's told to stop. It finds nobody
// silent in the three minutes after it starts.
fn look(edit watches: List<Watch>, now: Moment, started: Moment) {
  for edit watch in watches {
    if now - watch.last_seen > 3m and now - started > 3m { watch.is_silent = true }
  }
}

// The passer-by is retired after its one check-in, so that no machine's row shows when that was.
test "through any restarts, a gap between check-ins counts just if the machine was seen silent" {
  seed = each(0..25)
  with_server(() => {
    set_room("lab", [])
    var rng = random.new(u64(seed)), now = first_noon, started = first_noon
    var watches = List.filled_by(2, i => {
      Watch {
        pc: add_machine("pc{i}", "lab"),
        history: History { watched_since: now },
        last_seen: now,
      }
    })

    for watch in watches { _ = ask_at(watch.pc, now) }
    for _ in 0..30 {
      now += [1m, 1m, 2m, 3m, 4m, 2h][rng.below(6)]
      go_to(now)
      step = rng.below(6)
      if step != 3 and step != 4 { look(edit watches, now, started) }
      match step {
        0 | 1 => {
          edit watch = watches[step]
          _ = ask_at(watch.pc, now)
          if watch.is_silent {
            watch.history.record(Span { start: watch.last_seen, end: now }, [])
          }

          watch.last_seen = now
          watch.is_silent = false
          expect uptime_of("pc{step}") == watch.history.outlook([], [], now).uptime
        }
        2 => {
          _ = ask_at(add_machine("passer-by", "lab"), now)
          expect admin().delete("/machines/passer-by").status() == 204
        }
        else => {
          if step == 3 { kill() } else if step == 4 { power_loss() } else { send_sigterm() }
          now += [1m, 2h][rng.below(2)]
          go_to(now)
          start([])
          started = now
        }
      }
    }
  })
}

// The rest of this file calls the code directly, with no server.
fn hear(edit state: State, name: Str, sent: CheckIn, times: Times) {
  machine = state.machines.get(name) else panic("it's enrolled")
  record_check_in(edit state, name, machine, sent, times)
}

// Returns what's expected of a job, and what has been learned, after each of a machine's check-ins.
// It was free when the server stopped, and the server is back at noon.
fn after_outage(outage: Duration, delay: Duration, in_use: [Bool]) -> List<(Moment?, List<Span>)> {
  noon = at(:friday, 12h)
  var state = lab_with(["pc"], [lecture(:friday, 12h + 10m, 13h)])
  var job = small_job(), seen = List<(Moment?, List<Span>)>()
  stopped = Times { now: noon - outage, up_since: at(:monday, 0s) }
  hear(edit state, "pc", CheckIn {}, stopped)
  job.progress.start("pc", stopped.now)

  for minute, is_in_use in in_use {
    times = Times { now: noon + delay + 1m * minute, up_since: noon }
    hear(edit state, "pc", CheckIn { in_use: is_in_use }, times)
    stay = forecast_stay(state, job, job.progress.runs[0], times.viewpoint())
    seen.push((stay.resumes, history_of(state, "pc", times.now).interruptions))
  }

  seen
}

type Minutes = Int where 0 <= it <= 5_000
type Delay = Int where 0 <= it <= 180

test "the server's outage makes no difference to a machine that stayed on, whatever it says next" (
  outage: Minutes,
  seconds: Delay,
  in_use: List<Bool>,
) {
  expect after_outage(1m * outage, 1s * seconds, in_use) == after_outage(0s, 1s * seconds, in_use)
}

type Silence = Int where 7 <= it <= 5_000
type Visit = Int where 4 <= it <= 90

// `listening` is how long the server has been up when the machine returns, if it was stopped too.
test "a silence and the student who ends it are two absences, in forecasts and in what's learned" (
  silence: Silence,
  visit: Visit,
  was_in_use: Bool,
  restarted: Bool,
) {
  listening = each(none, some(0s), some(3m), some(3m + 1s))
  back = at(:friday, 12h)
  (left, gone) = (back - 1m * silence, back + 1m * visit)
  up_since = back - (listening else 168h)
  is_excused = back - up_since <= 3m and not was_in_use and not restarted

  var state = lab_with(["pc"]), job = small_job()
  last_heard = Times { now: left, up_since: left - 168h }
  hear(edit state, "pc", CheckIn { in_use: was_in_use }, last_heard)
  job.progress.start("pc", left)
  run = job.progress.runs[0]

  cuts: List<Span> = if is_excused { [] } else { [Span { start: left, end: back }] }
  student = Span { start: if is_excused { up_since } else { back }, end: gone }
  for minute in 0..=visit {
    times = Times { now: back + 1m * minute, up_since }
    sent = CheckIn { in_use: minute < visit, restarted: restarted and minute == 0 }
    hear(edit state, "pc", sent, times)
    if not sent.in_use { break }
    expected = History { watched_since: left, interruptions: cuts }.outlook([], [], times.now)
    expect forecast_stay(state, job, run, times.viewpoint()).resumes
      == expected.expected_return(student.start, times.now)
  }

  expect history_of(state, "pc", gone).interruptions == cuts + [student]
}

// Its past absences come at about the time of day that it leaves, so some of them are habits that
// are about to be forgotten. It's in use for a while, which may be no time at all, and then silent.
test "staying away changes nothing that's been learned of a machine" {
  var rng = random.new(u64(each(0..60))), job = small_job()
  opening = at(:monday, 0s)
  classes = [lecture(:tuesday, 14h, 15h)].filter(_ => rng.below(2) == 0)
  var history = History { watched_since: opening }
  days = 1 + rng.below(35)
  for day in 0..days {
    start = opening + 24h * day + 13h + 1m * rng.below(10)
    if rng.below(2) == 0 {
      history.record(Span { start, end: start + 1m * rng.below(600) }, classes)
    }
  }

  left = opening + 24h * days + 13h
  known = history.outlook(classes, [], left)
  var state = lab_with([], classes)
  enroll(edit state, "pc", presence: free_at(left), history: history)
  job.progress.start("pc", left)
  run = job.progress.runs[0]

  visit = [0, 2, 30][rng.below(3)]
  for away in List.filled_by(35, i => 1m * (i + 1)) + [4h, 71h, one_week, one_week * 5] {
    times = Times { now: left + away, up_since: opening }
    if away <= 1m * visit { hear(edit state, "pc", CheckIn { in_use: true }, times) }

    seen = outlook(state, "pc")
    expect seen.uptime == known.uptime and seen.surprises == known.surprises
    next_week = Span { start: times.now, end: times.now + one_week }
    expect seen.schedule.stretches_in(next_week) == known.schedule.stretches_in(next_week)
    if away > 3m {
      expect forecast_stay(state, job, run, times.viewpoint()).resumes
        == known.expected_return(left, times.now)
    }
  }
}

test "data from before the server noted its watch goes by the last check-in from any machine" {
  (heard_after, counts) = each((3m, false), (3m + 1s, true))
  (left, back) = (at(:monday, 12h), at(:monday, 20h))
  var state = lab_with([])
  enroll(edit state, "other", presence: free_at(left + heard_after))
  enroll(edit state, "pc", presence: free_at(left))

  // The other machine's check-in overwrites its last one.
  for name in ["other", "pc"] {
    hear(edit state, name, CheckIn {}, Times { now: back, up_since: back - 1m })
  }

  expect history_of(state, "pc", back).interruptions.has(Span { start: left, end: back }) == counts
  expect history_of(state, "other", back).interruptions.is_empty()
}
