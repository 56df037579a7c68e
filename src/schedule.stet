// When a machine is expected to be quiet: by the real dates, and by its usual week outside them.
import ./eras { Era, Eras, Mode }
import ./pattern { without, Pattern, Span }
import ./week { one_week, Slot }

// It has the week that applies in each Mode.
pub type Schedule { eras: Eras, usual: Pattern, holiday: Pattern, busy: Pattern }

// A holiday frees the classes' time, even from a habit, and leaves the rest of the machine's
// habits.
pub fn Schedule.new(classes: [Slot], habits: [Slot], take eras: Eras) -> Schedule {
  Schedule {
    eras,
    usual: Pattern(classes + habits),
    holiday: Pattern(without(habits, classes)),
    busy: Pattern([Slot { start: 0s, end: one_week }]),
  }
}

// Returns none once the calendar's last date has passed.
pub fn Schedule.era_at(self, moment: Moment) -> Era? { @eras.from(moment).first() }

pub fn Schedule.week_in(self, mode: Mode) -> read Pattern {
  match mode {
    :usual => @usual
    :holiday => @holiday
    :busy => @busy
  }
}

pub fn Schedule.usual_week(self) -> read Pattern { @usual }

// Returns the rest of the quiet stretch that this moment is in, or else the next one, if any comes.
pub fn Schedule.quiet_from(self, moment: Moment) -> Span? {
  start = try @next_quiet(moment)
  Span { start, end: @next_busy(start) }
}

// Returns the first quiet moment from this one on, if any comes.
fn Schedule.next_quiet(self, moment: Moment) -> Moment? {
  var from = moment
  for era in @eras.from(moment) {
    if @week_in(era.mode).quiet_from(from) is some(stretch) and stretch.start < era.end {
      return stretch.start
    }

    from = era.end
  }

  @usual.quiet_from(from)?.start
}

// Returns the first busy moment from this one on. If none ever comes, that's `forever` after the
// last date.
fn Schedule.next_busy(self, moment: Moment) -> Moment {
  var from = moment
  for era in @eras.from(moment) {
    if @week_in(era.mode).next_busy(from) is some(busy) and busy < era.end { return busy }
    from = era.end
  }

  @usual.next_busy(from) else (from + forever)
}

// Returns the first quiet moment by which this much quiet time has gone by, if that ever comes.
pub fn Schedule.after_quiet(self, moment: Moment, length: Duration) -> Moment? {
  var from = moment, left = length
  for era in @eras.from(moment) {
    quiet = @week_in(era.mode).quiet_in(Span { start: from, end: era.end })
    if quiet > left { return @week_in(era.mode).after_quiet(from, left) }
    left -= quiet
    from = era.end
  }

  @usual.after_quiet(from, left)
}

// Returns the quiet stretches in a span, cut to fit it.
pub fn Schedule.stretches_in(self, span: Span) -> List<Span> {
  var found = List<Span>()
  @eras.each_part(span, (mode, part) => {
    for stretch in @week_in(mode).stretches_in(part) {
      if found.last()?.end == stretch.start {
        found[found.size - 1].end = stretch.end
      } else {
        found.push(stretch)
      }
    }
  })

  found
}

// Returns how much of a span is quiet.
pub fn Schedule.quiet_in(self, span: Span) -> Duration {
  var total = 0s
  @eras.each_part(span, (mode, part) => total += @week_in(mode).quiet_in(part))
  total
}

// The same, leaving out all the time that an entry covers.
pub fn Schedule.usual_quiet_in(self, span: Span) -> Duration {
  var total = 0s
  @eras.each_part(span, (mode, part) => if mode is :usual { total += @usual.quiet_in(part) })
  total
}
