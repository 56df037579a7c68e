// When a machine is expected to be quiet: by the real dates, and by its usual week outside them.
import ./eras { Eras, Mode }
import ./pattern { without, Pace, Pattern, Span }
import ./week { one_week, Slot }

pub type Schedule {
  eras: Eras,
  weeks: [Pattern; 3],  // the one that applies in each Mode
}

// A holiday frees the classes' time, even from a habit, and leaves the rest of the machine's
// habits.
pub fn Schedule.new(classes: [Slot], habits: [Slot], take eras: Eras) -> Schedule {
  all_week = Slot { start: 0s, end: one_week }
  holiday = Pattern(without(habits, classes))
  Schedule { eras, weeks: [Pattern(classes + habits), holiday, Pattern([all_week])] }
}

fn Schedule.week_in(self, mode: Mode) -> read Pattern { @weeks[Int(mode)] }

pub fn Schedule.usual_week(self) -> read Pattern { @week_in(:usual) }

// Returns the rest of the quiet stretch that this moment is in, or else the next one, if any comes.
pub fn Schedule.quiet_from(self, moment: Moment) -> Span? {
  start = try @next_quiet(moment)
  Span { start, end: @next_busy(start) }
}

fn Schedule.next_quiet(self, moment: Moment) -> Moment? {
  var from = moment
  for era in @eras.from(moment) {
    if @week_in(era.mode).quiet_from(from) is some(stretch) and stretch.start < era.end {
      return stretch.start
    }

    from = era.end
  }

  @usual_week().quiet_from(from)?.start
}

fn Schedule.next_busy(self, moment: Moment) -> Moment {
  var from = moment
  for era in @eras.from(moment) {
    if @week_in(era.mode).busy_from(from) is some(busy) and busy < era.end { return busy }
    from = era.end
  }

  @usual_week().busy_from(from) else (from + forever)
}

// Returns the first quiet moment by which this much quiet time has gone by, if that ever comes.
pub fn Schedule.after_quiet(self, moment: Moment, length: Duration) -> Moment? {
  var from = moment, left = length
  for era in @eras.from(moment) {
    quiet = @week_in(era.mode).quiet_in(Span { start: from, end: era.end })
    if quiet > left { return @week_in(era.mode).after_quiet(from, left) }
    left -= quiet
    from = era.end
  }

  @usual_week().after_quiet(from, left)
}

// Returns the quiet stretches in a span, cut to fit it.
pub fn Schedule.stretches_in(self, span: Span) -> List<Span> {
  var found = List<Span>()
  @eras.each_part(span, (mode, part) => {
    for stretch in @week_in(mode).stretches_in(part) {
      if found.last()?.end == stretch.start {
        found[found.size - 1].end = stretch.end
      } else {
        found.push(stretch)
      }
    }
  })

  found
}

// Returns how much of a span is quiet.
pub fn Schedule.quiet_in(self, span: Span) -> Duration {
  var total = 0s
  @eras.each_part(span, (mode, part) => total += @week_in(mode).quiet_in(part))
  total
}

// The same, leaving out all the time that an entry covers.
pub fn Schedule.usual_quiet_in(self, span: Span) -> Duration {
  var total = 0s
  @eras.each_part(span, (mode, part) => if mode is :usual { total += @usual_week().quiet_in(part) })
  total
}

// Does steps of one length, each within a quiet stretch, until they're done or the calendar's last
// date has passed. Returns when that is and how many are left, or none if no quiet time ever comes.
pub fn Schedule.work_through_dates(
  self,
  from: Moment,
  steps: Int,
  step: Duration,
) -> (Moment, Int)? {
  var at = from, left = steps, paces = List<Pace?>()
  while left > 0 and not @eras.from(at).is_empty() {
    stretch = try @quiet_from(at)
    fits = stretch.length() / step
    if fits >= left { return (stretch.start + step * left, 0) }
    left -= fits
    at = stretch.end

    // Two years may have 100,000 stretches, so the rest of this era's are counted all at once.
    era = @eras.from(at).first() else break
    if paces.is_empty() { paces = @weeks.map(week => week.pace(step)) }
    pace = paces[Int(era.mode)] else panic("a stretch has just ended, so this week has busy time")
    (before, _) = pace.progress_at(at)
    (after, under_way) = pace.progress_at(era.end)
    if after - before >= left { return (pace.time_of(before + left), 0) }
    left -= after - before
    at = era.end - under_way
  }

  (at, left)
}
