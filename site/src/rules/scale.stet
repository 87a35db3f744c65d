// Where each moment is drawn along the calendar. Working hours are wide, and nights and days off
// are folded up small, so that a week fits on a screen.
import ./hours { Hours }
import ./slots { Span }

pub const days_shown = 28

// The widths are those of one slot, in pixels.
pub table Zoom | label: Str  | working_width: F64 | resting_width: F64 {
  days         | "Days"      | 24.0               | 2.0
  week         | "Week"      | 12.0               | 1.0
  fortnight    | "Fortnight" | 6.0                | 0.5
}

// `edges` has the left edge of each slot in `span`, and then the right edge of the last.
pub type Scale { pub readonly span: Span, edges: List<F64> }

// A horizontal stretch of the calendar, in pixels.
pub data Extent { left: F64, width: F64 }

pub fn Scale.new(first_day: Int, hours: Hours, zoom: Zoom) -> Scale {
  span = Span { from: first_day * slots.per_day, to: (first_day + days_shown) * slots.per_day }
  var edges: List<F64> = [0.0], x = 0.0
  for slot in span.from..span.to {
    x += if hours.is_working(slot) { zoom.working_width } else { zoom.resting_width }
    edges.push(x)
  }

  Scale { span, edges }
}

pub fn Scale.width(self) -> F64 { @x_of(@span.to) }

// A slot that isn't shown is put at the nearer end.
pub fn Scale.x_of(self, slot: Int) -> F64 { @edges[slot.clamp(@span.from, @span.to) - @span.from] }

// Where the part of a span that's shown goes, or none if no part is.
pub fn Scale.extent(self, span: Span) -> Extent? {
  shown = try span.overlap(@span)
  Extent { left: @x_of(shown.from), width: @x_of(shown.to) - @x_of(shown.from) }
}

pub fn Scale.slot_at(self, x: F64) -> Int {
  (@span.from + @edges.partition_point(edge => edge <= x) - 1).clamp(@span.from, @span.to - 1)
}
