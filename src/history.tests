import ./examples { at, lecture }

const first_day = at(:monday, 0s)

fn history_of(absences: [(Moment, Duration)], classes: [Class] = []) -> History {
  var history = History { watched_since: first_day }
  for (start, length) in absences { history.record(Span { start, end: start + length }, classes) }
  history
}

// Returns when the machine is next expected to be busy, as seen on the Monday of a later week.
fn next_busy(history: History, weeks: Int) -> Duration? {
  monday = first_day + one_week * weeks
  stretch = try history.outlook([], monday).usual_week.quiet_from(monday)
  if stretch.length() > one_week { none } else { stretch.length() }
}

test "a cut that comes in two weeks of three is expected, and forgotten when it stops" {
  cut = at(:tuesday, 18h)
  expect next_busy(history_of([(cut, 2h)]), 1) is none

  twice = history_of([(cut, 2h), (cut + one_week + 30m, 2h)])
  expect next_busy(twice, each(2, 3)) == 42h + 30m
  expect next_busy(twice, 4) is none
}

test "a flicker within one step isn't a habit" {
  cut = at(:tuesday, 18h)
  expect next_busy(history_of([(cut - 4m, 5m), (cut + 2m, 5m)]), 1) is none
}

test "a class leaves no habit, but students who stay after it do" {
  classes = [lecture(:monday, 8h, 10h)]
  left = at(:monday, 8h - 1m)
  expect history_of([(left, 2h + 2m)], classes).interruptions.is_empty()
  expect next_busy(history_of([(left, 3h), (left + one_week, 3h)], classes), 2) == 10h
}

test "a long repair doesn't keep a machine out of work" {
  repaired = history_of([(first_day, one_day * 18)])
  expect next_busy(repaired, 3) is none
  expect repaired.outlook([], first_day + one_day * each(18, 37)).uptime == 100
}

test "surprises lower a machine's uptime" {
  outlook = history_of([(at(:monday, 3h), 4h), (at(:monday, 20h), 6h)]).outlook([], first_day + 32h)
  expect outlook.uptime == 75 and outlook.time_between_surprises == 10h
}

test "a machine is expected back after the middle one of its absences that were longer" {
  history = history_of([(at(:monday, 1h), 10m), (at(:monday, 5h), 1h), (at(:monday, 9h), 5h)])
  left = at(:friday, 0s)
  for (away, expected) in [(5m, 1h), (2h, 5h), (6h, 12h)] {
    expect history.outlook([], left + away).expected_return(left, left + away) == left + expected
  }
}

test "a machine that left for a class is expected when the class ends" {
  history = history_of([(at(:monday, 1h), 5h)])
  now = at(:friday, 9h)
  outlook = history.outlook([lecture(:friday, 8h, 10h)], now)
  expect outlook.expected_return(at(:friday, 8h - 1m), now) == at(:friday, 10h)
}

test "an outlook can be made from any history, even if the clock jumped" (
  absences: List<(i16, u16)>,
  classes: List<Class>,
  minutes: i16,
) {
  history = history_of(absences.map(((at, n)) => (first_day + 1m * Int(at), 1m * Int(n))), classes)
  now = first_day + 1m * Int(minutes)
  outlook = history.outlook(classes, now)
  expect outlook.time_between_surprises > 0s
  if outlook.expected_return(first_day, now) is some(back) { expect back >= now }
}
