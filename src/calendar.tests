import ./examples { at, calendar_time, dated, lecture, march }
import ./timetable { Day }

test "a campus time reads back from its text" (time: CampusTime) {
  expect CampusTime.read("{time}") == time
}

test "a campus time is in East Africa Time" {
  expect CampusTime.read("2027-03-06T08:30")?.moment() == at(:saturday, 8h + 30m)
  expect CampusTime.read(each("2027-03-01T24:00", "2027-03-02T00:00"))?.moment() == at(:tuesday, 0s)
}

test "a room has its own entries once each, and those for every room" {
  (starts, ends) = (calendar_time(march(2, 0s)), calendar_time(march(3, 0s)))
  var calendar: Calendar = store.Table()
  calendar.put("a", Entry { kind: :holiday, starts, ends })
  calendar.put("b", Entry { kind: :class, starts, ends, rooms: ["lab", "annex", "lab"] })
  calendar.put("c", Entry { kind: :power_cut, starts, ends, rooms: ["annex"] })
  expect periods_for(calendar, "lab").map(it => it.kind) == [:holiday, :class]
  expect periods_for(calendar, "annex").size == 3
  expect periods_for(calendar, "attic") == [dated(:holiday, at(:tuesday, 0s), at(:wednesday, 0s))]
}

// The week is cut into 28 quarters of a day, so that classes and periods often touch and overlap.
type Quarter = Int where 0 <= it < 28

test "the next class agrees with trying each quarter of a day" (
  weekly: List<Quarter>,
  entries: List<(Kind, Quarter, Quarter)>,
) {
  monday = at(:monday, 0s)
  classes =
    weekly.first_items(200).map(it => lecture(Day.all[it / 4], 6h * (it % 4), 6h * (it % 4 + 1)))
  periods = entries.map(((kind, first, more)) => {
    dated(kind, monday + 6h * first, monday + 6h * (first + more + 1))
  })

  var next = 1_000
  for quarter in reverse 0..56 {
    kinds = entries.filter(((_, first, more)) => first <= quarter <= first + more).map(it => it.0)
    meets =
      kinds.has(:class) or (weekly.first_items(200).has(quarter % 28) and not kinds.has(:holiday))
    if meets { next = quarter }
    if quarter >= 28 { continue }
    now = monday + 6h * quarter
    expect has_class(classes, periods, now) == meets
    expect next_class(classes, periods, now) == monday + 6h * min(next, quarter + 28)
  }
}
