import ./examples { at, every_week, lecture }
import ./timetable { free_until, Class, Day }
import ./week { Slot }

const situation = Situation {
  now: at(:monday, 1h),
  stop_at: at(:monday, 8h),
  last_upload: at(:monday, 1h),
  transfer: 15m,
  has_result: false,
}

fn outlook(time_between_surprises: Duration, busy: [Slot] = []) -> Outlook {
  Outlook { schedule: every_week(busy), uptime: 100, time_between_surprises, surprises: [] }
}

test "a machine that's interrupted more often uploads more often" {
  expect next_upload(situation, outlook(8h)) == at(:monday, 3h)
  expect next_upload(situation, outlook(2h)) == at(:monday, 2h)
  expect next_upload(Situation { ..situation, now: at(:monday, 4h) }, outlook(2h))
    == at(:monday, 4h)
}

test "the last upload ends just before a class, or a usual interruption" {
  expect next_upload(situation, outlook(500h)) == at(:monday, 7h + 45m)
  expect next_upload(situation, outlook(8h, [Slot { start: 3h + 20m, end: 5h }]))
    == at(:monday, 3h + 5m)
}

test "an upload that would be cut off isn't started, though a result is risked before a habit" {
  expect next_upload(Situation { ..situation, transfer: 8h }, outlook(8h)) is none

  soon_busy = outlook(8h, [Slot { start: 1h + 5m, end: 5h }])
  expect next_upload(situation, soon_busy) is none
  expect next_upload(Situation { ..situation, has_result: true }, soon_busy) == situation.now
}

type Hours = Int where 1 <= it <= 200

// Nothing changes but the time, so the machine isn't interrupted and makes no upload meanwhile.
test "an upload is never put off once its time has come" (
  class_day: Day?,
  transfer: Hours,
  between_surprises: Hours,
  since_upload: Hours,
) {
  classes = if class_day is some(day) { [lecture(day, 8h, 10h)] } else { List<Class>() }
  expected = outlook(1h * between_surprises, classes.map(class => class.slot()))
  first = Situation {
    ..situation,
    stop_at: free_until(classes, situation.now),
    last_upload: situation.now - 1h * since_upload,
    transfer: 1h * transfer,
  }

  due = next_upload(first, expected) else return
  later = Situation { ..first, now: due, stop_at: free_until(classes, due) }
  expect next_upload(later, expected) == due
}
