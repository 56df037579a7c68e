// What the server learns about a machine from its past interruptions.
import ./calendar { Period }
import ./eras { Eras }
import ./pattern { Pattern, Span }
import ./schedule { Schedule }
import ./timetable { Class }
import ./week { a_monday, one_day, one_week, Slot }

// An absence this short is only a late check-in.
pub const patience = 3m

// A time of the week is usually busy if it was interrupted in two of the last three weeks.
const memory = one_week * 3
const weeks_for_habit = 2
const habit_step = 5m
const steps_per_week = one_week / habit_step

// An absence that's longer than a long weekend is a repair or a holiday. It says nothing about an
// ordinary week, and learning from it would keep the machine out of work after it's back.
const longest_ordinary_absence = one_day * 3

// Every machine is credited with this much unbroken quiet, so that its first hours don't decide.
const assumed_quiet = 8h

// The least that an absence is expected to go on for, once it has outlasted all that we remember.
const least_further_absence = 30m

const max_interruptions = 1_000

pub data History {
  watched_since: Moment,
  interruptions: List<Span> = [],  // in order, and not overlapping
}

// Remembers an absence that has ended. If it began with a weekly class, only the time after that
// counts, so a class leaves no habit behind when it's taken off the timetable.
pub fn History.record(edit self, absence: Span, classes: [Class]) {
  missed_at = absence.start + patience
  free = Pattern(classes.map(class => class.slot())).quiet_from(missed_at) else return
  start = if free.start > missed_at { free.start } else { absence.start }
  if absence.end - start <= patience { return }

  // An earlier one can only overlap it if the clock was set back.
  @interruptions.retain(past => absence.end - memory < past.end <= start)
  @interruptions.push(Span { start, end: absence.end })
  if @interruptions.size > max_interruptions { _ = @interruptions.remove(0) }
}

// Returns the parts of the interruptions that fall in the window.
fn within(window: Span, interruptions: [Span]) -> List<Span> {
  interruptions
    .map(past => Span { start: max(past.start, window.start), end: min(past.end, window.end) })
    .filter(past => past.start < past.end)
}

fn habits(interruptions: [Span]) -> List<Slot> {
  var weeks_hit = List.filled(steps_per_week, 0), next_step = 0
  for past in interruptions {
    // Two interruptions in the same step count as one.
    first = max((past.start - a_monday) / habit_step, next_step)
    next_step = (past.end - 1us - a_monday) / habit_step + 1
    for step in first..next_step { weeks_hit[step % steps_per_week] += 1 }
  }

  var slots = List<Slot>(), start = 0
  for step in 0..=steps_per_week {
    if step < steps_per_week and weeks_hit[step] >= weeks_for_habit { continue }
    if start < step {
      slots.push(Slot { start: habit_step * start, end: habit_step * step })
    }

    start = step + 1
  }

  slots
}

pub type Percent = Int where 1 <= it <= 100

// What's expected of a machine. A surprise is an interruption in a time that's usually quiet.
pub data Outlook {
  schedule: Schedule,
  uptime: Percent,  // the share of its usual quiet time that surprises have left
  time_between_surprises: Duration,
  surprises: List<Duration>,  // the quiet time that each one took, shortest first
}

// Learns from the weeks before `until`, by which every absence has to have been recorded. Time that
// a period covers teaches nothing. It's left out here, and not when an absence is recorded, since
// the calendar may be changed afterward.
pub fn History.outlook(self, classes: [Class], periods: [Period], until: Moment) -> Outlook {
  eras = Eras(periods)
  window = Span { start: max(@watched_since, until - memory), end: until }
  counted = @interruptions.filter(it => eras.usual_time_in(it) > patience)
  ordinary =
    within(window, counted.filter(it => eras.usual_time_in(it) <= longest_ordinary_absence))
  usually_away = habits(eras.usual_parts(ordinary))
  schedule = Schedule(classes.map(class => class.slot()), usually_away, eras)

  surprises = quiet_taken(schedule, within(window, counted))
  ordinary_surprises = quiet_taken(schedule, ordinary)
  kept = assumed_quiet + schedule.usual_quiet_in(window) - total(surprises)
  Outlook {
    schedule,
    uptime: (kept.seconds() * 100).ceil_div((kept + total(ordinary_surprises)).seconds()),
    time_between_surprises: kept / (ordinary_surprises.size + 1),
    surprises: surprises.sorted(),
  }
}

fn quiet_taken(schedule: Schedule, interruptions: [Span]) -> List<Duration> {
  interruptions.map(past => schedule.usual_quiet_in(past)).filter(taken => taken > 0s)
}

fn total(lengths: [Duration]) -> Duration { lengths.sum(length => length.micros()) * 1us }

// Returns when a machine that was last free at `since` is expected to be free again.
pub fn Outlook.expected_return(self, since: Moment, now: Moment) -> Moment? {
  overdue = @schedule.quiet_in(Span { start: since, end: now })
  longer = @surprises.filter(length => length > overdue)
  further = if overdue <= patience {
    0s
  } else if longer.is_empty() {
    // This grows with the absence, so no job waits forever for a dead machine.
    max(overdue, least_further_absence)
  } else {
    longer[longer.size / 2] - overdue
  }

  @schedule.after_quiet(now, further)
}
