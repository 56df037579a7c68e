// These tests break the rules in `State.rules` on purpose. The routes never do, so nothing else
// would notice if one were weakened.
import server/attachments { fake_file }
import ./calendar { Entry }
import ./examples { at, calendar_time, enroll, lab_with, march, small_job }
import ./move
import ./progress { Ending, GiveUp, Progress }

const noon = at(:monday, 12h)

// A job whose first machine has uploaded this much.
fn uploaded(units: Int) -> Job {
  var job = small_job()
  job.progress.start("a", noon)
  job.progress.record_upload("a", 1, units, noon)
  job.checkpoint = fake_file("after {units}")
  job
}

fn may_change(was: Job?, now: Job?, by: Str = "machine:a", role: Int = 0) -> Bool {
  var before = lab_with(["a"]), tx = saved_state.fake_tx(by, noon, role)
  if was is some(job) { before.jobs.put("j", job) }
  var after = copy before
  if now is some(job) { after.jobs.put("j", job) } else { after.jobs.remove("j") }
  saved_state.run_rules(before, after, edit tx)
  tx.broken_rule is none
}

test "uploaded progress never goes backward" {
  expect may_change(uploaded(30), uploaded(31))
  expect not may_change(uploaded(30), uploaded(29))
  expect not may_change(uploaded(30), Job { ..uploaded(30), checkpoint: fake_file("older") })
  expect not may_change(uploaded(30), Job { ..uploaded(31), checkpoint: none })
}

test "an empty file replaces only a checkpoint that's empty too" {
  emptied = Job { ..uploaded(31), checkpoint: fake_file("") }
  expect not may_change(uploaded(30), emptied)
  expect may_change(Job { ..uploaded(30), checkpoint: fake_file("") }, emptied)
}

fn sooner() -> move.Move {
  move.weigh(noon, noon + 1s) else panic("a restart is sooner")
}

fn released(take ending: Ending) -> Job {
  var job = uploaded(30)
  job.progress.release(ending)
  job
}

test "a job leaves a machine that's still enrolled only by a move, or if that gives it up" {
  expect may_change(uploaded(30), moved(), by: "machine:b")
  expect not may_change(uploaded(30), released(:moved(sooner())))
  expect not may_change(uploaded(30), released(:retired))
}

test "only a job's machine uploads to it, or gives it up" {
  changed = each(uploaded(31), released(:gave_up(GiveUp { reason: "" })))
  expect may_change(uploaded(30), changed)
  expect not may_change(uploaded(30), changed, by: each("machine:b", "researcher:a", ""))
}

fn saved(units: Int, take job: Job = uploaded(30)) -> Job {
  job.progress.record_save("a", 1, units)
  job
}

// The same job, once machine b has taken it over.
fn moved() -> Job {
  var job = released(:moved(sooner()))
  job.progress.start("b", noon)
  job
}

test "only a run's machine changes its saved and lost units, even after the job has moved" {
  (was, now) = each(
    (uploaded(30), saved(50)),
    (saved(50), saved(40, saved(50))),
    (moved(), saved(50, moved())),
  )
  expect may_change(was, now)
  expect not may_change(was, now, by: each("machine:b", "researcher:a", "a", ""))
}

test "a machine takes a job only for itself, and moves it only by taking it" {
  expect may_change(uploaded(30), moved(), by: "machine:b")
  expect not may_change(uploaded(30), moved(), by: each("machine:a", "machine:c", ""))
  expect not may_change(uploaded(30), released(:moved(sooner())), by: "machine:b")
}

test "not even its own machine can take reported work off the record, or reopen a run" {
  wiped = saved(0, saved(50))
  expect may_change(saved(50), wiped)
  expect not may_change(each(saved(50), wiped), uploaded(30))
  expect not may_change(released(:gave_up(GiveUp { reason: "" })), released(:moved(sooner())))
  expect not may_change(moved(), released(:moved(sooner())), by: each("machine:a", "machine:b"))
}

test "a job keeps its owner and its description" {
  job = small_job()
  changed = each(
    Job { ..job, owner: "dawit" },
    Job { ..job, title: "another" },
    Job { ..job, command: "another" },
    Job { ..job, seconds_per_unit: 1 },
    Job { ..job, checkpoint_bytes: 1 },
    Job { ..job, progress: Progress(99) },
  )

  expect not may_change(job, changed, by: "researcher:hana")
}

test "only its owner adds a job, with no progress, and only they or an administrator remove it" {
  expect may_change(none, small_job(), by: "researcher:hana")
  expect may_change(small_job(), none, by: "researcher:hana")
  expect may_change(small_job(), none, by: "registrar", role: Role.admin.rank)
  expect not may_change(none, uploaded(30), by: "researcher:hana")

  other = each("researcher:dawit", "machine:hana", "")
  expect not may_change(none, small_job(), by: other)
  expect not may_change(small_job(), none, by: other)
}

// A job that's been given up this many times, with 30 units uploaded and 20 lost.
fn given_up(times: Int) -> Job {
  var job = saved(50)
  for count in 0..times {
    if count > 0 { job.progress.start("pc{count}", noon) }
    job.progress.give_up(GiveUp { reason: "" }, noon)
  }

  job
}

fn retried(take job: Job) -> Job {
  job.progress.retry()
  job
}

test "only a failed job is retried, by its owner or an administrator, and nothing else changes" {
  failed = given_up(3)
  expect may_change(failed, retried(failed), by: "researcher:hana")
  expect may_change(failed, retried(failed), by: "registrar", role: Role.admin.rank)
  expect not may_change(failed, retried(failed), by: each("researcher:dawit", "machine:a", ""))
  expect not may_change(given_up(2), retried(given_up(2)), by: "researcher:hana")
  expect not may_change(retried(failed), failed, by: "researcher:hana")
  expect not may_change(failed, retried(saved(60, failed)), role: Role.admin.rank)
}

test "a machine's room has a timetable" {
  var after = State {}, tx = saved_state.fake_tx("", noon)
  enroll(edit after, "a")
  saved_state.run_rules(State {}, after, edit tx)
  expect tx.broken_rule is not none
}

test "a researcher has at most 1,000 jobs" {
  count = each(1_000, 1_001)
  var after = State {}, tx = saved_state.fake_tx("researcher:hana", noon)
  for i in 0..count { after.jobs.put("{i}", small_job()) }
  saved_state.run_rules(State {}, after, edit tx)
  expect (tx.broken_rule is none) == (count == 1_000)
}

test "only an administrator changes the calendar, which has at most 200 entries" {
  (count, role) = (each(200, 201), each(Role.all))
  (starts, ends) = (calendar_time(march(2, 0s)), calendar_time(march(3, 0s)))
  var after = State {}, tx = saved_state.fake_tx("someone", noon, role.rank)
  for i in 0..count {
    after.calendar.put("{i}", Entry { kind: :holiday, starts, ends })
  }

  saved_state.run_rules(State {}, after, edit tx)
  expect (tx.broken_rule is none) == (count == 200 and role is :admin)
}

// Hana has three jobs and a limit, and these machines have the first of them.
fn limited(most: MaxMachines, machines: [Str]) -> State {
  var state = State {}
  state.limits.put("hana", most)
  for i in 0..3 {
    var job = small_job()
    if machines.get(i) is some(name) { job.progress.start(name, noon) }
    state.jobs.put("{i}", job)
  }

  state
}

test "a researcher is given a machine only under their limit, but a job may move even over it" {
  most = each(1, 2, 3)
  before = limited(most, ["a", "b"])
  var tx = saved_state.fake_tx("machine:c", noon)
  saved_state.run_rules(before, limited(most, ["a", "b", "c"]), edit tx)
  expect (tx.broken_rule is none) == (most == 3)

  var after = copy before
  _ = after.jobs.update("0", job => {
    job.progress.release(:moved(sooner()))
    job.progress.start("c", noon)
  })

  tx = saved_state.fake_tx("machine:c", noon)
  saved_state.run_rules(before, after, edit tx)
  expect tx.broken_rule is none
}

test "only an administrator sets, changes or lifts a limit" {
  (was, now) = each((none, some(1)), (some(1), some(2)), (some(1), none))
  role = each(Role.all)
  var before = State {}, after = State {}, tx = saved_state.fake_tx("someone", noon, role.rank)
  if was is some(most) { before.limits.put("hana", most) }
  if now is some(most) { after.limits.put("hana", most) }
  saved_state.run_rules(before, after, edit tx)
  expect (tx.broken_rule is none) == (role is :admin)
}
