import random
import ./calendar { Kind }
import ./examples { at, dated, lecture }
import ./timetable { Day }

const first_day = at(:monday, 0s)

fn history_of(absences: [(Moment, Duration)], classes: [Class] = []) -> History {
  var history = History { watched_since: first_day }
  for (start, length) in absences { history.record(Span { start, end: start + length }, classes) }
  history
}

// Returns how long the machine is expected to stay quiet, from the start of a later week.
fn time_until_busy(history: History, weeks: Int) -> Duration? {
  monday = first_day + one_week * weeks
  stretch = try history.outlook([], [], monday).schedule.quiet_from(monday)
  if stretch.length() > one_week { none } else { stretch.length() }
}

test "a cut that comes in two weeks of three is expected, and forgotten when it stops" {
  cut = at(:tuesday, 18h)
  expect time_until_busy(history_of([(cut, 2h)]), 1) is none

  twice = history_of([(cut, 2h), (cut + one_week + 30m, 2h)])
  expect time_until_busy(twice, each(2, 3)) == 42h + 30m
  expect time_until_busy(twice, 4) is none
}

test "a flicker within one step isn't a habit" {
  cut = at(:tuesday, 18h)
  expect time_until_busy(history_of([(cut - 4m, 5m), (cut + 2m, 5m)]), 1) is none
}

test "a class leaves no habit, but students who stay after it do" {
  classes = [lecture(:monday, 8h, 10h)]
  left = at(:monday, 8h - 1m)
  expect history_of([(left, 2h + 2m)], classes).interruptions.is_empty()
  expect time_until_busy(history_of([(left, 3h), (left + one_week, 3h)], classes), 2) == 10h
}

test "a long repair doesn't keep a machine out of work" {
  repaired = history_of([(first_day, one_day * 18)])
  expect time_until_busy(repaired, 3) is none
  expect repaired.outlook([], [], first_day + one_day * each(18, 37)).uptime == 100
}

test "surprises lower a machine's uptime" {
  outlook =
    history_of([(at(:monday, 3h), 4h), (at(:monday, 20h), 6h)]).outlook([], [], first_day + 32h)
  expect outlook.uptime == 75 and outlook.time_between_surprises == 10h
}

test "a machine is expected back after the middle one of its absences that were longer" {
  history = history_of([(at(:monday, 1h), 10m), (at(:monday, 5h), 1h), (at(:monday, 9h), 5h)])
  left = at(:friday, 0s)
  for (away, expected) in [(5m, 1h), (2h, 5h), (6h, 12h)] {
    expect history.outlook([], [], left + away).expected_return(left, left + away)
      == left + expected
  }
}

test "a machine that left for a class is expected when the class ends" {
  history = history_of([(at(:monday, 1h), 5h)])
  now = at(:friday, 9h)
  outlook = history.outlook([lecture(:friday, 8h, 10h)], [], now)
  expect outlook.expected_return(at(:friday, 8h - 1m), now) == at(:friday, 10h)
}

// On Monday it was away from 06:00 to 15:00, which is five hours outside its class.
test "a class doesn't use up the quiet time for which a machine is expected to stay away" {
  classes = Day.all.map(day => lecture(day, 8h, 12h))
  history = history_of([(at(:monday, 6h), 9h)], classes)
  now = at(:tuesday, 6h + 10m)
  expect history.outlook(classes, [], now).expected_return(at(:tuesday, 6h), now)
    == at(:tuesday, 15h)
}

test "a weekly exam leaves no habit, though the machine was last heard a minute before it" {
  exam = at(:tuesday, 8h)
  history = history_of([(exam - 1m, 4h + 2m), (exam + one_week - 1m, 4h + 2m)])
  exams = [0s, one_week].map(later => dated(:class, exam + later, exam + later + 4h))
  outlook = history.outlook([], exams, first_day + one_week * 2)
  expect outlook.schedule.usual_week().longest_quiet() == one_week and outlook.surprises.is_empty()
}

test "what an entry leaves of an absence is one absence, and may be an ordinary one" {
  history = history_of([(at(:monday, 7h), one_day * 5 + 3h)])
  covered = dated(each(Kind.all), at(:monday, 8h), at(:saturday, 8h))
  outlook = history.outlook([], [covered], at(:saturday, 12h))
  expect outlook.surprises == [3h] and outlook.time_between_surprises == 8h + 30m
  expect outlook.uptime == 85
}

type Minute = Int where 0 <= it < 7 * 1_440
type Length = Int where 4 <= it <= 3 * 1_440

test "an absence that repeats last week's is expected to end as that one did" (
  classes: List<Class>,
  start: Minute,
  length: Length,
  so_far: Length,
) {
  history = history_of([(first_day + 1m * start, 1m * length)], classes)
  past = history.interruptions.first() else return
  left = past.start + one_week
  (now, back) = (left + 1m * so_far, past.end + one_week)
  outlook = history.outlook(classes, [], now)

  // It has to have been missed, and not to have outlasted the other.
  away = outlook.schedule.quiet_in(Span { start: left, end: now })
  if not (3m < away < outlook.schedule.quiet_in(past)) { return }
  expect outlook.expected_return(left, now) == outlook.schedule.quiet_from(back)?.start
}

test "an outlook can be made from any history, even if the clock jumped" (
  absences: List<(i16, u16)>,
  classes: List<Class>,
  entries: List<(Kind, i16, u16)>,
  minutes: i16,
) {
  history = history_of(absences.map(((at, n)) => (first_day + 1m * Int(at), 1m * Int(n))), classes)
  now = first_day + 1m * Int(minutes)
  periods = entries.map(((kind, at, n)) => {
    dated(kind, first_day + 1m * Int(at), first_day + 1m * (Int(at) + Int(n) + 1))
  })

  outlook = history.outlook(classes, periods, now)
  expect outlook.time_between_surprises > 0s
  if outlook.expected_return(first_day, now) is some(back) { expect back >= now }
}

test "only the latest 1,000 interruptions are remembered" {
  history = history_of(List.filled_by(1_001, i => (first_day + 10m * i, 5m)))
  expect history.interruptions.size == 1_000 and history.interruptions[0].start == first_day + 10m
}

// The rest of this file is NOTES.md's rules for learning, worked out a minute at a time. Times are
// in minutes from the first Monday, and the room has a class from 08:00 to 10:00 every day.
const minutes_per_week = 7 * 1_440

data Absence { start: Int, end: Int }

fn has_class(minute: Int) -> Bool { 480 <= minute % 1_440 < 600 }

data Dated { kind: Kind, start: Int, end: Int }

data PlainOutlook {
  entries: List<Dated>,
  habits: Set<Int> = Set(),
  uptime: Int = 0,
  surprises: List<Int> = [],
}

fn PlainOutlook.has(self, kind: Kind, minute: Int) -> Bool {
  @entries.any(it => it.kind == kind and it.start <= minute < it.end)
}

// Returns the minutes that no entry covers, which are the only ones to teach anything.
fn PlainOutlook.uncovered(self, from: Int, until: Int) -> List<Int> {
  List
    .filled_by(max(until - from, 0), i => from + i)
    .filter(minute => not @entries.any(it => it.start <= minute < it.end))
}

fn PlainOutlook.is_ordinary(self, absence: Absence) -> Bool {
  @uncovered(absence.start, absence.end).size <= 3 * 1_440
}

fn PlainOutlook.watched_minutes(self, from: Int, until: Int) -> Int {
  @uncovered(from, until).count(minute => @is_quiet(minute))
}

fn PlainOutlook.is_quiet(self, minute: Int) -> Bool {
  if @has(:class, minute) or @has(:power_cut, minute) { return false }
  if has_class(minute) { return @has(:holiday, minute) }
  not @habits.has(minute % minutes_per_week / 5)
}

fn PlainOutlook.quiet_minutes(self, from: Int, until: Int) -> Int {
  var count = 0
  for minute in from..until {
    if @is_quiet(minute) { count += 1 }
  }

  count
}

fn plain_outlook(absences: [Absence], entries: [Dated], now: Int) -> PlainOutlook {
  var plain = PlainOutlook { entries }
  counted = absences.filter_map(absence => {
    start = if has_class(absence.start + 3) {
      absence.start / 1_440 * 1_440 + 600
    } else {
      absence.start
    }

    is_long_enough = plain.uncovered(start, absence.end).size > 3
    if is_long_enough { some(Absence { start, end: absence.end }) } else { none }
  })

  from = max(now - 3 * minutes_per_week, 0)
  var steps_hit = Set<Int>(), weeks_hit = Map<Int, Int>()
  for absence in counted.filter(it => plain.is_ordinary(it)) {
    for minute in plain.uncovered(max(absence.start, from), absence.end) {
      steps_hit.add(minute / 5)
    }
  }

  for step in steps_hit { weeks_hit.increment(step % (minutes_per_week / 5)) }
  plain.habits = Set.of(weeks_hit.keys().filter(step => weeks_hit.get(step) != 1))

  var ordinary_loss = 0
  for absence in counted {
    taken = plain.watched_minutes(max(absence.start, from), absence.end)
    if taken > 0 { plain.surprises.push(taken) }
    if plain.is_ordinary(absence) { ordinary_loss += taken }
  }

  kept = 480 + plain.watched_minutes(from, now) - plain.surprises.sum()
  plain.uptime = (100 * kept).ceil_div(kept + ordinary_loss)
  plain
}

fn PlainOutlook.expected_return(self, since: Int, now: Int) -> Int {
  away = @quiet_minutes(since, now)
  var back = now
  if away > 3 {
    longer = @surprises.filter(length => length > away).sorted()
    var left = if longer.get(longer.size / 2) is some(median) {
      median - away
    } else {
      max(away, 30)
    }

    while left > 0 {
      if @is_quiet(back) { left -= 1 }
      back += 1
    }
  }

  while not @is_quiet(back) { back += 1 }
  back
}

const lengths = [2, 3, 4, 10, 37, 60, 240]

// Absences begin near a few times of day, so that they often form habits or meet a class.
fn draw_absences(edit rng: random.Rng, days: Int) -> List<Absence> {
  var absences = List<Absence>()
  for day in 0..days {
    for usual in [100, 477, 590, 1_435] {
      start = day * 1_440 + usual + rng.below(7) - 3
      if rng.below(3) > 0 or start < (absences.last()?.end else 0) { continue }
      is_repair = rng.below(15) == 0
      length = if is_repair { 3 * 1_440 + rng.below(2) } else { lengths[rng.below(lengths.size)] }
      absences.push(Absence { start, end: start + length })
    }
  }

  absences
}

// Entries begin near absences, so that they often cover all of one, or all but a little.
fn draw_entries(edit rng: random.Rng, absences: [Absence], now: Int) -> List<Dated> {
  starts = absences.map(it => it.start) + [now - 200, now - 20, now + 10]
  List.filled_by(1 + rng.below(12), _ => {
    start = starts[rng.below(starts.size)] + rng.below(7) - 3
    length = if rng.below(5) == 0 { 1 + rng.below(5_000) } else { lengths[rng.below(lengths.size)] }
    Dated { kind: Kind.all[rng.below(3)], start, end: start + length }
  })
}

test "what's learned agrees with counting each minute" {
  (seed, has_calendar) = (each(0..40), each(false, true))
  var rng = random.new(u64(seed))
  absences = draw_absences(edit rng, days: rng.below(35))
  now = (absences.last()?.end else 0) + 240 + rng.below(3_000)
  entries = if has_calendar { draw_entries(edit rng, absences, now) } else { List<Dated>() }
  plain = plain_outlook(absences, entries, now)

  moment = first_day + 1m * now
  classes = Day.all.map(day => lecture(day, 8h, 10h))
  history =
    history_of(absences.map(it => (first_day + 1m * it.start, 1m * (it.end - it.start))), classes)
  periods = entries.map(it => dated(it.kind, first_day + 1m * it.start, first_day + 1m * it.end))
  outlook = history.outlook(classes, periods, moment)
  expect outlook.uptime == plain.uptime
  expect outlook.surprises == plain.surprises.sorted().map(length => 1m * length)
  for minute in 0..now + minutes_per_week by 5 {
    start = first_day + 1m * minute
    expect (outlook.schedule.quiet_from(start)?.start == start) == plain.is_quiet(minute)
  }

  for away in lengths {
    expect outlook.expected_return(moment - 1m * away, moment)
      == first_day + 1m * plain.expected_return(now - away, now)
  }
}
