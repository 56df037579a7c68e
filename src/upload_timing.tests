import random
import ./calendar { Entry }
import ./dispatch
import ./examples {
  at, calendar_time, enroll, every_week, free_at, lab_with, lecture, march, small_job,
}
import ./hardware { Hardware }
import ./history { History }
import ./pattern { Span }
import ./plan { CheckIn }
import ./presence { Times }
import ./timetable { free_until, Class, Day }
import ./week { Slot }

const situation = Situation {
  now: at(:monday, 1h),
  stop_at: at(:monday, 8h),
  next_cut: none,
  last_upload: at(:monday, 1h),
  transfer: 15m,
  has_result: false,
}

fn outlook(time_between_surprises: Duration, busy: [Slot] = []) -> Outlook {
  Outlook { schedule: every_week(busy), uptime: 100, time_between_surprises, surprises: [] }
}

test "a machine that's interrupted more often uploads more often" {
  expect next_upload(situation, outlook(8h)) == at(:monday, 3h)
  expect next_upload(situation, outlook(2h)) == at(:monday, 2h)
  expect next_upload(Situation { ..situation, now: at(:monday, 4h) }, outlook(2h))
    == at(:monday, 4h)
}

test "the last upload ends just before a class, or a usual interruption" {
  expect next_upload(situation, outlook(500h)) == at(:monday, 7h + 45m)
  expect next_upload(situation, outlook(8h, [Slot { start: 3h + 20m, end: 5h }]))
    == at(:monday, 3h + 5m)
}

test "an upload that would be cut off isn't started, though a result is risked before a habit" {
  expect next_upload(Situation { ..situation, transfer: 8h }, outlook(8h)) is none

  soon_busy = outlook(8h, [Slot { start: 1h + 5m, end: 5h }])
  expect next_upload(situation, soon_busy) is none
  expect next_upload(Situation { ..situation, has_result: true }, soon_busy) == situation.now
}

// The machine is usually off from 02:00 to 05:00.
fn upload_before_cut(now: Duration, cut: Duration) -> Moment? {
  before_cut = Situation { ..situation, now: at(:monday, now), next_cut: at(:monday, cut) }
  next_upload(before_cut, outlook(8h, [Slot { start: 2h, end: 5h }]))
}

test "a cut within a habit leaves the upload before the habit, and gets one of its own" {
  expect upload_before_cut(now: 1h, cut: 2h + 5m) == at(:monday, 1h + 45m)
  expect upload_before_cut(now: 1h + 46m, cut: 2h + 5m) == at(:monday, 1h + 50m)
  expect upload_before_cut(now: 1h + 51m, cut: 2h + 5m) is none
  expect upload_before_cut(now: 1h + 46m, cut: 3h) is none
  expect upload_before_cut(now: 2h, cut: 3h) == at(:monday, 2h + 45m)
  expect upload_before_cut(now: 2h, cut: 4h) == at(:monday, 3h)
}

type Hours = Int where 1 <= it <= 200

// Nothing changes but the time, so the machine isn't interrupted and makes no upload meanwhile.
test "an upload is never put off once its time has come" (
  class_day: Day?,
  transfer: Hours,
  between_surprises: Hours,
  since_upload: Hours,
) {
  classes = if class_day is some(day) { [lecture(day, 8h, 10h)] } else { List<Class>() }
  expected = outlook(1h * between_surprises, classes.map(class => class.slot()))
  first = Situation {
    ..situation,
    stop_at: free_until(classes, situation.now),
    last_upload: situation.now - 1h * since_upload,
    transfer: 1h * transfer,
  }

  due = next_upload(first, expected) else return
  later = Situation { ..first, now: due, stop_at: free_until(classes, due) }
  expect next_upload(later, expected) == due
}

// All of it falls in two hours, so that habits and cuts often touch, overlap or nearly do.
test "whatever its habits, a working machine is told to upload before each announced cut" {
  var rng = random.new(u64(each(0..150))), state = lab_with([]), job = small_job()
  var history = History { watched_since: at(:monday, 0s) }
  usually_off = List.filled_by(24, step => step).filter(_ => rng.below(3) == 0)
  for week in 0..2 {
    for step in usually_off {
      start = at(:monday, one_week * week + 5m * step)
      history.record(Span { start, end: start + 5m }, [])
    }
  }

  midnight = march(15, 0s)
  var cuts = List<Moment>()
  for i in 0..=rng.below(3) {
    cut = midnight + 1m + 1m * rng.below(120)
    (starts, ends) = (calendar_time(cut), calendar_time(cut + 1m + 1m * rng.below(40)))
    state.calendar.put("{i}", Entry { kind: :power_cut, starts, ends })
    cuts.push(cut)
  }

  job.checkpoint_bytes = [0, 1, 100, 720][rng.below(4)]
  transfer = Hardware { link_bytes_per_second: 1 }.transfer_time(job.checkpoint_bytes)
  job.progress.start("pc", midnight - 1m * rng.below(300))
  state.jobs.put("j", job)
  enroll(edit state, "pc", link: 1, presence: free_at(midnight), history: history)

  // It checks in every minute, and also at the last moment for each upload.
  second = rng.below(60)
  check_ins =
    List.filled_by(120, i => midnight + 1m * i + 1s * second) + cuts.map(cut => cut - transfer)
  for now in check_ins.filter(it => it >= midnight).sorted() {
    times = Times { now, up_since: at(:monday, 0s) }
    :run(order) = dispatch.check_in(edit state, "pc", CheckIn {}, times, proposed: none)
      else panic("it's free, and has a job")
    cut = cuts.filter(it => it > now).min() else break
    if order.upload_at is some(start) { expect start + transfer <= cut }
    if now <= cut - transfer <= now + 3m { expect order.upload_at is not none }
  }
}
