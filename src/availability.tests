import random
import server/scenarios { kill, move_clock, start }
import ./campus {
  add_machine, ask, class, condition_of, quiet_stretch, set_room, uptime_of, with_server,
}
import ./examples { at, enroll, free_at, lab_with, lecture, march, small_job }
import ./pattern { Span }
import ./week { one_week }

with scenarios

test "a machine's condition follows its check-ins and its room's timetable" {
  with_server(() => {
    set_room("lab", [class("monday", "13:00", "14:00")])
    pc = add_machine("pc", "lab")
    _ = ask(pc, in_use: true)
    expect condition_of("pc") == "in_use"
    _ = ask(pc)
    move_clock(2m)
    expect condition_of("pc") == "free"
    move_clock(2m)
    expect condition_of("pc") == "silent"
    move_clock(1h)
    expect condition_of("pc") == "in_class"
  })
}

test "quiet stretches are learned from the timetable and from students who come each week" {
  with_server(() => {
    set_room("lab", [class("monday", "14:00", "16:00")])
    pc = add_machine("pc", "lab")
    _ = ask(pc)
    expect quiet_stretch("pc", 0).start.round_down(1m) == march(1, 12h)
    expect quiet_stretch("pc", 0).end == march(1, 14h)

    // The server is down for the rest of each week, so that the machine needn't keep checking in.
    for _ in 0..2 {
      _ = ask(pc, in_use: true)
      move_clock(29m)
      _ = ask(pc)
      kill()
      move_clock(168h - 29m)
      start([])
      _ = ask(pc)
    }

    expect quiet_stretch("pc", 0).start == march(15, 12h + 30m)
    expect quiet_stretch("pc", 0).end == march(15, 14h)
  })
}

test "a machine that's switched off for a class isn't marked down, even once the class is dropped" {
  with_server(() => {
    set_room("lab", [class("monday", "12:01", "14:00")])
    pc = add_machine("pc", "lab")
    _ = ask(pc)
    move_clock(2h)
    _ = ask(pc, restarted: true)
    set_room("lab", [])
    expect uptime_of("pc") == 100
  })
}

test "a machine still goes silent if the clock is set back to before the server started" {
  with_server(() => {
    set_room("lab", [])
    pc = add_machine("pc", "lab")
    move_clock(-2h)
    _ = ask(pc)
    move_clock(4m)
    expect condition_of("pc") == "silent"
  })
}

test "a power cut that stops the server counts only against machines that it stopped too" {
  with_server(() => {
    set_room("lab", [])
    (pc, other) = (add_machine("pc", "lab"), add_machine("other", "lab"))
    for machine in [pc, other] { _ = ask(machine) }
    kill()
    move_clock(2h)
    start([])
    expect condition_of("pc") == "free"

    _ = ask(pc, restarted: true)
    _ = ask(other)
    expect 80 <= uptime_of("pc") <= 81
    expect uptime_of("other") == 100
  })
}

fn hear(edit state: State, name: Str, sent: Report, times: Times) {
  machine = state.machines.get(name) else panic("it's enrolled")
  record_check_in(edit state, name, machine, sent, times)
}

// Returns what's expected of a job, and what has been learned, after each of a machine's check-ins.
// It was free when the server stopped, and the server is back at noon.
fn after_outage(outage: Duration, delay: Duration, in_use: [Bool]) -> List<(Moment?, List<Span>)> {
  noon = at(:friday, 12h)
  var state = lab_with(["pc"], [lecture(:friday, 12h + 10m, 13h)])
  var job = small_job(), seen = List<(Moment?, List<Span>)>()
  stopped = Times { now: noon - outage, up_since: at(:monday, 0s) }
  hear(edit state, "pc", Report {}, stopped)
  job.progress.start("pc", stopped.now)

  for minute, is_in_use in in_use {
    times = Times { now: noon + delay + 1m * minute, up_since: noon }
    hear(edit state, "pc", Report { in_use: is_in_use }, times)
    stay = forecast_stay(state, job, job.progress.runs[0], times)
    seen.push((stay.resumes, history_of(state, "pc", times.now).interruptions))
  }

  seen
}

type Minutes = Int where 0 <= it <= 5_000
type Delay = Int where 0 <= it <= 180

test "the server's outage makes no difference to a machine that stayed on, whatever it says next" (
  outage: Minutes,
  seconds: Delay,
  in_use: List<Bool>,
) {
  expect after_outage(1m * outage, 1s * seconds, in_use) == after_outage(0s, 1s * seconds, in_use)
}

type Silence = Int where 7 <= it <= 5_000
type Visit = Int where 4 <= it <= 90

// `listening` is how long the server has been up when the machine returns, if it was stopped too.
test "a silence and the student who ends it are two absences, in forecasts and in what's learned" (
  silence: Silence,
  visit: Visit,
  was_in_use: Bool,
  restarted: Bool,
) {
  listening = each(none, some(0s), some(3m), some(3m + 1s))
  back = at(:friday, 12h)
  (left, gone) = (back - 1m * silence, back + 1m * visit)
  up_since = back - (listening else 168h)
  is_excused = back - up_since <= 3m and not was_in_use and not restarted

  var state = lab_with(["pc"]), job = small_job()
  last_heard = Times { now: left, up_since: left - 168h }
  hear(edit state, "pc", Report { in_use: was_in_use }, last_heard)
  job.progress.start("pc", left)
  run = job.progress.runs[0]

  cuts: List<Span> = if is_excused { [] } else { [Span { start: left, end: back }] }
  student = Span { start: if is_excused { up_since } else { back }, end: gone }
  for minute in 0..=visit {
    times = Times { now: back + 1m * minute, up_since }
    sent = Report { in_use: minute < visit, restarted: restarted and minute == 0 }
    hear(edit state, "pc", sent, times)
    if not sent.in_use { break }
    expected = History { watched_since: left, interruptions: cuts }.outlook([], [], times.now)
    expect forecast_stay(state, job, run, times).resumes
      == expected.expected_return(student.start, times.now)
  }

  expect history_of(state, "pc", gone).interruptions == cuts + [student]
}

// Its past absences come at about the time of day that it leaves, so some of them are habits that
// are about to be forgotten. It's in use for a while, which may be no time at all, and then silent.
test "staying away changes nothing that's been learned of a machine" {
  var rng = random.new(u64(each(0..60))), job = small_job()
  opening = at(:monday, 0s)
  classes = [lecture(:tuesday, 14h, 15h)].filter(_ => rng.below(2) == 0)
  var history = History { watched_since: opening }
  days = 1 + rng.below(35)
  for day in 0..days {
    start = opening + 24h * day + 13h + 1m * rng.below(10)
    if rng.below(2) == 0 {
      history.record(Span { start, end: start + 1m * rng.below(600) }, classes)
    }
  }

  left = opening + 24h * days + 13h
  known = history.outlook(classes, [], left)
  var state = lab_with([], classes)
  enroll(edit state, "pc", presence: free_at(left), history: history)
  job.progress.start("pc", left)
  run = job.progress.runs[0]

  visit = [0, 2, 30][rng.below(3)]
  for away in List.filled_by(35, i => 1m * (i + 1)) + [4h, 71h, one_week, one_week * 5] {
    times = Times { now: left + away, up_since: opening }
    if away <= 1m * visit { hear(edit state, "pc", Report { in_use: true }, times) }

    seen = outlook(state, "pc")
    expect seen.uptime == known.uptime and seen.surprises == known.surprises
    next_week = Span { start: times.now, end: times.now + one_week }
    expect seen.schedule.stretches_in(next_week) == known.schedule.stretches_in(next_week)
    if away > 3m {
      expect forecast_stay(state, job, run, times).resumes == known.expected_return(left, times.now)
    }
  }
}

test "data from before the server noted its watch goes by the last check-in from any machine" {
  (heard_after, counts) = each((3m, false), (3m + 1s, true))
  (left, back) = (at(:monday, 12h), at(:monday, 20h))
  var state = lab_with([])
  enroll(edit state, "other", presence: free_at(left + heard_after))
  enroll(edit state, "pc", presence: free_at(left))

  // The other machine's check-in overwrites its last one.
  for name in ["other", "pc"] {
    hear(edit state, name, Report {}, Times { now: back, up_since: back - 1m })
  }

  expect history_of(state, "pc", back).interruptions.has(Span { start: left, end: back }) == counts
  expect history_of(state, "other", back).interruptions.is_empty()
}
