// A room's calendar with its overlaps resolved, so that one rule applies at each moment.
import ./calendar { Period }
import ./pattern { Span }

// `busy` is for a dated class or a power cut, whatever holiday overlaps it.
pub type Mode = usual | holiday | busy

// An era begins where the last one ends. The first reaches back forever.
pub data Era { mode: Mode, end: Moment }

// All time after the last era is usual.
pub type Eras { in_order: List<Era> }

// Where a period begins or ends, with the change in how many of each sort are under way.
data Edge { at: Moment, holidays: Int, others: Int }

pub fn Eras.new(periods: [Period]) -> Eras {
  var edges = List<Edge>()
  for period in periods {
    (holidays, others) = if period.kind is :holiday { (1, 0) } else { (0, 1) }
    edges.push(Edge { at: period.span.start, holidays, others })
    edges.push(Edge { at: period.span.end, holidays: -holidays, others: -others })
  }

  edges.sort_by_int(edge => edge.at.micros())
  var in_order = List<Era>(), holidays = 0, others = 0
  for edge in edges {
    mode: Mode = if others > 0 { :busy } else if holidays > 0 { :holiday } else { :usual }
    if in_order.last()?.end != edge.at { in_order.push(Era { mode, end: edge.at }) }
    holidays += edge.holidays
    others += edge.others
  }

  Eras { in_order }
}

// Returns the era that a moment is in, and all those after it.
pub fn Eras.from(self, moment: Moment) -> [Era] {
  @in_order[@in_order.partition_point(era => era.end <= moment)..]
}

// Cuts a span where each era ends, and visits the parts in order.
pub fn Eras.each_part(self, span: Span, visit: fn(Mode, Span)) {
  var start = span.start
  for era in @from(start) {
    if era.end >= span.end { return visit(era.mode, Span { start, end: span.end }) }
    visit(era.mode, Span { start, end: era.end })
    start = era.end
  }

  visit(:usual, Span { start, end: span.end })
}

// Returns how much of a span no entry covers.
pub fn Eras.usual_time_in(self, span: Span) -> Duration {
  var total = 0s
  @each_part(span, (mode, part) => if mode is :usual { total += part.length() })
  total
}

// Returns the parts of some spans that no entry covers.
pub fn Eras.usual_parts(self, spans: [Span]) -> List<Span> {
  var parts = List<Span>()
  for span in spans {
    @each_part(span, (mode, part) => if mode is :usual { parts.push(part) })
  }

  parts
}
