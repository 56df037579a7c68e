import ./examples { at }

test "a quiet stretch runs across the weekend, and so does a busy one" {
  days = Pattern([Slot { start: 8h, end: 17h }, Slot { start: 104h, end: 113h }])
  expect days.quiet_from(at(:friday, 9h))
    == Span { start: at(:friday, 17h), end: at(:monday, 8h) + one_week }

  night = Pattern([Slot { start: 166h, end: 168h }, Slot { start: 0s, end: 6h }])
  expect night.quiet_from(at(:sunday, 23h))?.start == at(:monday, 6h) + one_week
}

test "a week may be all quiet, or all busy" {
  year = Span { start: at(:monday, 1h), end: at(:monday, 1h) + one_week * 52 }
  expect Pattern([]).stretches_in(year) == [year] and Pattern([]).quiet_in(year) == year.length()

  full = Pattern([Slot { start: 0s, end: 100h }, Slot { start: 100h, end: one_week }])
  expect full.quiet_from(year.start) is none and full.quiet_in(year) == 0s
}

// The week is cut into 14 halves of a day, so that slots often touch and overlap.
type Half = Int where 0 <= it < 14

test "a pattern agrees with trying each half day" (
  pairs: List<(Half, Half)>,
  from: u8,
  length: u8,
) {
  halves = pairs.map(((a, b)) => (min(a, b), max(a, b) + 1))
  pattern = Pattern(halves.map(((first, end)) => Slot { start: 12h * first, end: 12h * end }))

  var expected = List<Span>(), total = 0s
  for half in Int(from)..Int(from) + Int(length) {
    if halves.any(((first, end)) => first <= half % 14 < end) { continue }
    total += 12h
    start = at(:monday, 12h * half)
    if expected.last()?.end == start {
      expected[expected.size - 1].end += 12h
    } else {
      expected.push(Span { start, end: start + 12h })
    }
  }

  start = at(:monday, 12h * Int(from))
  span = Span { start, end: start + 12h * Int(length) }
  expect pattern.stretches_in(span) == expected and pattern.quiet_in(span) == total
  expect pattern.after_quiet(start, total) == pattern.quiet_from(span.end)?.start
}

fn slots_of(pairs: [(Half, Half)]) -> List<Slot> {
  pairs.map(((a, b)) => Slot { start: 12h * min(a, b), end: 12h * (max(a, b) + 1) })
}

fn covers(slots: [Slot], half: Int) -> Bool { slots.any(it => it.start <= 12h * half < it.end) }

test "taking some slots out of others agrees with trying each half day" (
  kept: List<(Half, Half)>,
  taken: List<(Half, Half)>,
) {
  (slots, others) = (slots_of(kept), slots_of(taken))
  left = without(slots, others)
  for half in 0..14 {
    expect covers(left, half) == (covers(slots, half) and not covers(others, half))
  }
}
