// Fits work into a machine's quiet stretches. It comes in steps of one length, such as a job's
// units or a transfer, and a step can't be split between two stretches.
import ./eras { Mode }
import ./pattern { Pattern, Span }
import ./schedule { Schedule }
import ./week { one_week }

// Returns when the steps would be done, or none if they never would.
pub fn after_steps(schedule: Schedule, from: Moment, steps: Int, step: Duration) -> Moment? {
  var at = from, left = steps, paces = List<Pace>()
  while left > 0 {
    is_past_last_date = schedule.era_at(at) is none

    // The next stretch may be under way, or run from one era into another, so it's filled by
    // itself.
    stretch = try schedule.quiet_from(at)
    fits = stretch.length() / step
    if fits >= left { return stretch.start + step * left }
    left -= fits
    at = stretch.end

    // The rest repeat each week. Two years may have 100,000 of them, so they're counted at once.
    if is_past_last_date { return Pace(schedule.usual_week(), step, at).after(at, left) }
    era = schedule.era_at(at) else continue
    if paces.is_empty() {
      paces = Mode.all.map(mode => Pace(schedule.week_in(mode), step, at))
    }

    pace = paces[Int(era.mode)]
    (before, _) = pace.progress_at(at)
    (by_end, under_way) = pace.progress_at(era.end)
    if by_end - before >= left { return pace.after(at, left) }
    left -= by_end - before
    at = era.end - under_way
  }

  at
}

// Counts steps as if they were done back to back from the start of every stretch of a week that
// repeats forever.
type Pace {
  step: Duration,
  origin: Moment,           // No stretch runs across this.
  stretches: List<Span>,    // those in the week from the origin
  steps_before: List<Int>,  // the steps that fit in the first 0, 1, 2… of those
}

fn Pace.new(week: Pattern, step: Duration, from: Moment) -> Pace {
  stretches = week.whole_stretches(from)
  var steps_before: List<Int> = [0]
  for i, stretch in stretches { steps_before.push(steps_before[i] + stretch.length() / step) }
  Pace { step, origin: stretches[stretches.size - 1].end - one_week, stretches, steps_before }
}

fn Pace.per_week(self) -> Int { @steps_before[@stretches.size] }

// Returns the steps done by a moment, and the time that's gone into one which is still under way.
fn Pace.progress_at(self, moment: Moment) -> (Int, Duration) {
  // A stretch that ends at this very moment hasn't yet cut its last step off.
  weeks = (moment - @origin - 1us).micros().floor_div(one_week.micros())
  at = moment - one_week * weeks
  begun = @stretches.partition_point(stretch => stretch.start < at)
  if begun == 0 { return (weeks * @per_week(), 0s) }

  stretch = @stretches[begun - 1]
  steps = (min(at, stretch.end) - stretch.start) / @step
  under_way = if at <= stretch.end { at - stretch.start - @step * steps } else { 0s }
  (weeks * @per_week() + @steps_before[begun - 1] + steps, under_way)
}

// Returns when some more steps are done, counting from the end of a stretch. That's none if no
// stretch has room for one.
fn Pace.after(self, from: Moment, steps: Int) -> Moment? {
  if @per_week() == 0 { return none }
  total = @progress_at(from).0 + steps
  weeks = (total - 1).floor_div(@per_week())
  rest = total - weeks * @per_week()
  index = @steps_before.partition_point(before => before < rest) - 1
  @stretches[index].start + one_week * weeks + @step * (rest - @steps_before[index])
}
