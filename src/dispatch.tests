import random
import tasks
import server/scenarios { move_clock }
import ./campus {
  add_machine, add_researcher, admin, ask, ask_with_save, class, set_link, set_room, submit,
  time_in, upload_large, with_server,
}
import ./examples { at, enroll, lab_with, lecture, march, small_job }
import ./history { History }
import ./pattern { Span }
import ./plain_planner { choose, JobBook, MachineBook }
import ./presence { Presence }
import ./progress { Progress }
import ./week { one_week }

with scenarios

test "a run stops for a class, and goes on afterward from the machine's own save" {
  with_server(() => {
    set_room("lab", [class("monday", "14:00", "16:00")])
    (pc, id) = (add_machine("pc", "lab"), submit(add_researcher("hana")))
    first = ask(pc)
    expect first.text_at("plan.job") == id and first.text_at("plan.command") == "simulate --teff"
    expect time_in(first, "plan.stop_at") == march(1, 14h)

    move_clock(2h)
    expect ask_with_save(pc, id, 1, 120).text_at("plan.reason") == "class"
    move_clock(2h)
    expect ask_with_save(pc, id, 1, 120, in_use: true).text_at("plan.reason") == "in_use"
    expect ask_with_save(pc, id, 1, 120).int_at("plan.resume_from") == 120
  })
}

test "a class that's added during a run cuts the run short" {
  with_server(() => {
    set_room("lab", [])
    (pc, id) = (add_machine("pc", "lab"), submit(add_researcher("hana")))
    expect time_in(ask(pc), "plan.stop_at") == march(8, 12h)
    set_room("lab", [class("monday", "12:30", "13:00")])
    expect time_in(ask_with_save(pc, id, 1, 0), "plan.stop_at") == march(1, 12h + 30m)
  })
}

test "a machine gets the oldest job, but not during a class or while it's in use" {
  with_server(() => {
    set_room("lab", [class("monday", "12:00", "13:00")])
    (pc, hana) = (add_machine("pc", "lab"), add_researcher("hana"))
    (older, newer) = (submit(hana), submit(hana))
    expect ask(pc).text_at("plan.action") == "idle"
    move_clock(1h)
    expect ask(pc, in_use: true).text_at("plan.action") == "idle"
    expect ask(pc).text_at("plan.job") == older

    expect hana.delete("/jobs/{older}").status() == 204
    expect ask_with_save(pc, older, 1, 5).text_at("plan.job") == newer
  })
}

// The older job needs 11 minutes for its download and one for a unit. The newer has no download.
test "a machine passes over a job whose download and first unit don't fit before the next class" {
  (next_class, has_room) = each(("12:11", false), ("12:12", true))
  with_server(() => {
    set_room("lab", [])
    (first, hana) = (add_machine("first", "lab"), add_researcher("hana"))
    (older, newer) = (submit(hana), submit(hana))
    _ = ask(first)
    upload_large(first, older, 1, 100)
    _ = admin().delete("/machines/first")

    set_room("lab", [class("monday", next_class, "13:00")])
    pc = add_machine("pc", "lab")
    set_link("pc", 10)
    expect ask(pc).text_at("plan.job") == if has_room { older } else { newer }
  })
}

test "when machines ask at the same time, each job goes to one of them" {
  with_server(() => {
    set_room("lab", [])
    pcs = List.filled_by(3, i => add_machine("pc{i}", "lab"))
    hana = add_researcher("hana")
    ids = [submit(hana), submit(hana)]
    replies = simulate(only: [], () => tasks.map_index(3, i => ask(pcs[i])))
    for id in ids { expect replies.count(reply => reply.contains(id)) == 1 }
  })
}

test "the work on a wiped or retired machine is reported as lost" {
  with_server(() => {
    set_room("lab", [])
    (pc, hana) = (add_machine("pc", "lab"), add_researcher("hana"))
    id = submit(hana)
    _ = ask(pc)
    expect ask_with_save(pc, id, 1, 601).status() == 400
    _ = ask_with_save(pc, id, 1, 20)
    expect ask(pc).int_at("plan.resume_from") == 0

    _ = ask_with_save(pc, id, 1, 5)
    expect admin().delete("/machines/pc").status() == 204
    report = hana.get("/jobs/{id}")
    expect report.text_at("status") == "queued" and report.int_at("lost_seconds") == 25 * 60
    expect ask(add_machine("other", "lab")).int_at("plan.run") == 2
  })
}

test "a machine can't learn the size of a job that it never had" {
  with_server(() => {
    set_room("lab", [])
    (pc, other) = (add_machine("pc", "lab"), add_machine("other", "lab"))
    id = submit(add_researcher("hana"))
    _ = ask(pc)
    for units in [600, 601] {
      expect ask_with_save(other, id, 1, units).text_at("plan.action") == "idle"
    }
  })
}

// 7.2 MB takes 12 minutes on this link, and 16 are allowed.
test "a machine is told to upload in time for the next class, or at once when it has the result" {
  with_server(() => {
    set_room("lab", [class("monday", "13:00", "16:00")])
    pc = add_machine("pc", "lab")
    set_link("pc", 10_000)
    id = submit(add_researcher("hana"), checkpoint_bytes: 7_200_000)
    expect time_in(ask(pc), "plan.upload_at") == march(1, 12h + 44m)

    done = ask_with_save(pc, id, 1, 600)
    expect done.text_at("plan.upload_at") == done.text_at("now")
    move_clock(50m)
    expect not ask_with_save(pc, id, 1, 600).contains("upload_at")
  })
}

// With a transfer of 11 minutes and no interruptions yet, uploads are about 103 minutes apart.
test "the next upload is timed from the last one, and by the size that it had" {
  with_server(() => {
    set_room("lab", [])
    (pc, id) = (add_machine("pc", "lab"), submit(add_researcher("hana")))
    set_link("pc", 10)
    _ = ask(pc)
    move_clock(2m)
    upload_large(pc, id, 1, 2)
    expect time_in(ask_with_save(pc, id, 1, 2), "plan.upload_at") == march(1, 13h + 44m + 58s)
  })
}

// 1 GiB is allowed 93 hours on this link, so uploads are about 39 hours apart.
test "an upload that takes days still comes due in a room with no classes" {
  with_server(() => {
    set_room("lab", [])
    pc = add_machine("pc", "lab")
    id = submit(add_researcher("hana"), units: 100_000, checkpoint_bytes: 1 << 30)
    set_link("pc", 4_000)
    _ = ask(pc)
    move_clock(48h)
    plan = ask_with_save(pc, id, 1, 2_880)
    expect plan.text_at("plan.upload_at") == plan.text_at("now")
  })
}

test "a job that doesn't suit a machine doesn't hold up the ones behind it" {
  with_server(() => {
    set_room("lab", [])
    (pc, hana) = (add_machine("pc", "lab", speed_percent: 1), add_researcher("hana"))

    // At this speed, these would take 114 years, 1,000 hours and 95 years.
    _ = submit(hana, units: 600_000)
    (given_up, long) = (submit(hana), submit(add_researcher("dawit"), units: 500_000))
    expect ask(pc).text_at("plan.job") == given_up
    _ = pc.post("/jobs/{given_up}/runs/1/give-up", `{"reason":""}`)
    expect ask(pc).text_at("plan.job") == long
  })
}

test "a check-in that repeats an idempotency key isn't sent a plan that's out of date" {
  with_server(() => {
    set_room("lab", [])
    pc = add_machine("pc", "lab").with_header("idempotency-key", "the-same-each-time")
    _ = submit(add_researcher("hana"))
    expect ask(pc).text_at("plan.action") == "run"
    set_room("lab", [class("monday", "12:00", "13:00")])
    expect ask(pc).text_at("plan.reason") == "class"
  })
}

test "a job that was proposed isn't given if a class has begun since, or a student has come" {
  var state = lab_with(["pc"], [lecture(:monday, 8h, 10h)])
  state.jobs.put("j", small_job())
  (hour, in_use) = each((7, false), (7, true), (8, false))
  times = Times { now: at(:monday, 1h * hour), up_since: at(:monday, 0s) }
  given = check_in(edit state, "pc", CheckIn { in_use }, times, proposed: "j")
  expect (given is :idle) == (hour == 8 or in_use)
}

type Minutes = Int where 4 <= it <= 5_000
type Seconds = Int where 0 <= it <= 180

// The fast machine has no job, and the others have one each. When the cut ends, each takes up to
// three minutes to get through, and then checks in every minute. The last one never comes back.
test "after a cut that stops every check-in, only a machine that stays away loses its job" (
  cut: Minutes,
  delays: [Seconds; 3],
  stops_server: Bool,
  restarted: Bool,
) {
  var state = lab_with(["pc1", "pc2", "dead"])
  enroll(edit state, "pc0", speed_percent: 10_000)
  began = Times { now: at(:monday, 0s), up_since: at(:monday, 0s) }
  for i in 0..3 { state.jobs.put("{i}", small_job()) }
  for name in ["pc1", "pc2", "dead", "pc0"] {
    _ = check_in(edit state, name, CheckIn {}, began, proposed: "")
  }

  ended = began.now + 1m * cut
  for second in 0..=7 * 60 {
    times = Times {
      now: ended + 1s * second,
      up_since: if stops_server { ended } else { began.now },
    }

    for i, delay in delays {
      if second < delay or (second - delay) % 60 != 0 { continue }
      sent = CheckIn { restarted: restarted and second == delay }
      _ = check_in(edit state, "pc{i}", sent, times, propose(state, "pc{i}", sent, times))
    }
  }

  expect state.jobs.all().values().map(job => job.progress.runs.map(run => copy run.machine))
    == [["pc1"], ["pc2"], ["dead", "pc0"]]
}

// pc0 was away at about this time in some earlier weeks, so the absence that's ending may form a
// habit or lower its uptime. Each of the others has a job, and is silent or in use.
test "the check-in that ends an absence gets the job that the plain planner chooses" {
  var rng = random.new(u64(each(0..200))), state = lab_with([]), machines = List<MachineBook>()
  opening = at(:monday, 0s)
  now = opening + one_week * (1 + rng.below(3)) + 17h
  for i in 0..3 {
    var history = History { watched_since: opening }
    for weeks_ago in reverse 1..=3 {
      end = now - one_week * weeks_ago + 10m * rng.below(3)
      if i == 0 and end > opening and rng.below(2) == 0 {
        history.record(Span { start: end - 4h, end }, [])
      }
    }

    (speed_percent, is_in_use) = (99 + rng.below(4), rng.below(2) == 0)
    last_free = now - if i == 0 { 1h * (1 + rng.below(5)) } else { 1m * (1 + rng.below(5)) }
    last_seen = if is_in_use { now - 1m } else { last_free }
    presence = Presence { last_seen, last_free, is_in_use }
    enroll(edit state, "pc{i}", speed_percent, link: 1, presence: presence, history: history)
    machines.push(MachineBook {
      classes: [],
      speed_percent,
      link: 1,
      history,
      last_seen,
      last_free,
      is_in_use,
    })
  }

  var jobs = List<JobBook>()
  for i in 0..2 + rng.below(2) {
    units = 600 * (1 + rng.below(4))
    var job = Job { ..small_job(), progress: Progress(units) }
    machine = if i < 2 { some(i + 1) } else { none }
    if machine is some(holder) { job.progress.start("pc{holder}", opening) }
    state.jobs.put("{i}", job)
    jobs.push(JobBook { units, seconds_per_unit: 60, bytes: 0, machine })
  }

  times = Times { now, up_since: opening }
  _ = check_in(edit state, "pc0", CheckIn {}, times, propose(state, "pc0", CheckIn {}, times))
  machines[0].hear(now, in_use: false)
  expect state.job_on("pc0").map(((id, _)) => copy id)
    == choose(jobs, machines, 0, now).map(choice => "{choice.job}")
}
