import random
import ./plain_schedule { draw_schedule, last_date, quarter_at }

test "a schedule agrees with trying each quarter of a day" {
  var rng = random.new(u64(each(0..1_000)))
  plain = draw_schedule(edit rng)
  schedule = plain.real()
  from = rng.below(last_date)
  until = from + rng.below(last_date)

  var stretches = List<Span>(), total = 0s
  for quarter in from..until {
    if not plain.is_quiet(quarter) { continue }
    total += 6h
    if stretches.last()?.end == quarter_at(quarter) {
      stretches[stretches.size - 1].end += 6h
    } else {
      stretches.push(Span { start: quarter_at(quarter), end: quarter_at(quarter + 1) })
    }
  }

  span = Span { start: quarter_at(from), end: quarter_at(until) }
  expect schedule.stretches_in(span) == stretches and schedule.quiet_in(span) == total

  // Whatever comes at all has come by two weeks after the last date.
  ahead = List.filled_by(last_date + 56, i => until + i)
  start = ahead.first_where(quarter => plain.is_quiet(quarter))
  expect schedule.after_quiet(span.start, total) == start.map(quarter => quarter_at(quarter))
  expect schedule.quiet_from(span.end)?.start == start.map(quarter => quarter_at(quarter))

  first = start else return
  stretch = schedule.quiet_from(span.end) else panic("it has a start")
  match ahead.first_where(quarter => quarter > first and not plain.is_quiet(quarter)) {
    some(end) => expect stretch.end == quarter_at(end)
    none => expect stretch.end - stretch.start >= forever
  }
}
