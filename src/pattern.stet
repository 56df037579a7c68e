// A week of busy slots and quiet stretches, which repeats forever.
import ./week { a_monday, offset, one_week, Slot }

// The time from `start` until just before `end`.
pub data Span { start: Moment, end: Moment }

pub fn Span.length(self) -> Duration { @end - @start }

pub type Pattern {
  busy: List<Slot>,             // in order, with a gap between each and the next
  busy_before: List<Duration>,  // the total length of the first 0, 1, 2… of those
}

// The slots may overlap, and be in any order.
pub fn Pattern.new(slots: [Slot]) -> Pattern {
  var busy = List<Slot>()
  for slot in slots.sorted_by(it => it.start) {
    if busy.last() is some(last) and slot.start <= last.end {
      busy[busy.size - 1] = Slot { start: last.start, end: max(last.end, slot.end) }
    } else {
      busy.push(slot)
    }
  }

  var busy_before: List<Duration> = [0s], total = 0s
  for slot in busy {
    total += slot.end - slot.start
    busy_before.push(total)
  }

  Pattern { busy, busy_before }
}

fn Pattern.quiet_per_week(self) -> Duration { one_week - @busy_before[@busy.size] }

// Returns the first busy slot that ends after this moment. There has to be one in the week.
fn Pattern.next_slot(self, moment: Moment) -> Span {
  at = offset(moment)
  index = @busy.partition_point(slot => slot.end <= at)
  monday = moment - at + if index == @busy.size { one_week } else { 0s }
  slot = @busy[index % @busy.size]
  Span { start: monday + slot.start, end: monday + slot.end }
}

// Returns the first busy moment from this one on, or none if the whole week is quiet.
pub fn Pattern.next_busy(self, moment: Moment) -> Moment? {
  if @busy.is_empty() { none } else { max(moment, @next_slot(moment).start) }
}

// Returns the rest of the quiet stretch that this moment is in, or else the next one. That's none
// if the whole week is busy, and lasts forever if none of it is.
pub fn Pattern.quiet_from(self, moment: Moment) -> Span? {
  if @busy.is_empty() { return Span { start: moment, end: moment + forever } }
  if @quiet_per_week() == 0s { return none }

  // Sunday's last slot may run straight into Monday's first, so there can be two to skip.
  var start = moment
  for _ in 0..2 {
    busy = @next_slot(start)
    if busy.start <= start { start = busy.end }
  }

  Span { start, end: @next_slot(start).start }
}

// Returns the first quiet moment by which this much quiet time has gone by, or none if the whole
// week is busy.
pub fn Pattern.after_quiet(self, from: Moment, length: Duration) -> Moment? {
  if @quiet_per_week() == 0s { return none }
  whole_weeks = length / @quiet_per_week()
  var left = length - @quiet_per_week() * whole_weeks
  var stretch = try @quiet_from(from + one_week * whole_weeks)
  while stretch.length() <= left {
    left -= stretch.length()
    stretch = try @quiet_from(stretch.end)
  }

  stretch.start + left
}

// Returns the quiet stretches in a span, cut to fit it.
pub fn Pattern.stretches_in(self, span: Span) -> List<Span> {
  var found = List<Span>(), from = span.start
  while from < span.end {
    stretch = @quiet_from(from) else break
    if stretch.start >= span.end { break }
    found.push(Span { start: stretch.start, end: min(stretch.end, span.end) })
    from = stretch.end
  }

  found
}

// Returns the parts of some slots that none of the others covers.
pub fn without(slots: [Slot], others: [Slot]) -> List<Slot> {
  if slots.is_empty() { return [] }  // This saves sorting the others.
  covers = Pattern(others).busy
  var parts = List<Slot>()
  for slot in slots {
    var start = slot.start
    for cover in covers[covers.partition_point(it => it.end <= slot.start)..] {
      if cover.start >= slot.end { break }
      if start < cover.start { parts.push(Slot { start, end: cover.start }) }
      start = cover.end
    }

    if start < slot.end { parts.push(Slot { start, end: slot.end }) }
  }

  parts
}

// Returns the length of the longest quiet stretch, up to a week, or none if the whole week is busy.
pub fn Pattern.longest_quiet(self) -> Duration? {
  if @busy.is_empty() { return one_week }
  @busy.filter_map(slot => @quiet_from(a_monday + slot.end)?.length()).max()
}

// Returns how much of a span is quiet.
pub fn Pattern.quiet_in(self, span: Span) -> Duration {
  if span.end <= span.start { return 0s }
  @quiet_up_to(span.end) - @quiet_up_to(span.start)
}

fn Pattern.quiet_up_to(self, moment: Moment) -> Duration {
  at = offset(moment)
  index = @busy.partition_point(slot => slot.end <= at)
  until = if @busy.get(index) is some(slot) { min(at, slot.start) } else { at }
  @quiet_per_week() * ((moment - at - a_monday) / one_week) + until - @busy_before[index]
}

// Returns one week's quiet stretches, each whole and in order, and the last may be empty. A week
// that's all quiet has nothing to cut it, so its one stretch begins at `from`. That matters only to
// work that outlasts `forever`, which is 31 years.
pub fn Pattern.whole_stretches(self, from: Moment) -> List<Span> {
  first = @busy.first() else return [Span { start: from, end: from + one_week }]
  List.filled_by(@busy.size, i => {
    end = @busy.get(i + 1)?.start else (first.start + one_week)
    Span { start: a_monday + @busy[i].end, end: a_monday + end }
  })
}
