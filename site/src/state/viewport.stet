// Which weeks the calendar shows, and how large.
import page
import ../rules/scale { Extent, Scale, Zoom }
import ../rules/sight { Box }
import ../rules/slots
import ./clock
import ./ids
import ./studio

pub var first_day = clock.today
pub var zoom = Zoom.week
pub live axis = Scale(@first_day, studio.plan.hours, @zoom)

// The sheet needs scrolling only if days off make one week narrower than another.
pub fn turn(weeks: Int) {
  leftmost = @axis.slot_at(in_sight().left)
  was_at = @axis.x_of(leftmost)
  start_at(@first_day + 7 * weeks)
  turned = leftmost + weeks * slots.per_week
  if @axis.x_of(turned) != was_at { scroll_to(@axis.x_of(turned)) }
}

pub fn go_to_today() {
  start_at(clock.today)
  scroll_to(0.0)
}

pub fn set_zoom(chosen: Zoom) {
  leftmost = @axis.slot_at(in_sight().left)
  @zoom = chosen
  scroll_to(@axis.x_of(leftmost))
}

// A start at the very edge would go unnoticed. It counts as in sight if this many pixels after it
// show, and a scroll leaves more.
const least_margin = 24.0
const margin = 64.0

// Shows the slot's day from its midnight, or from later if the day is too wide for that.
pub fn scroll_sideways_to(slot: Int) {
  seen = in_sight()
  x = @axis.x_of(slot)
  if @axis.span.has(slot) and seen.left <= x <= seen.left + seen.width - least_margin { return }
  day = slots.day_of(slot)
  if not @axis.span.has(slot) or x + margin > @axis.width() { start_at(day - 7) }
  scroll_to(max(@axis.x_of(day * slots.per_day), @axis.x_of(slot) + margin - seen.width))
}

// Scrolls the page to these paintings' rows, and then the days and hours, as far as they fit below
// the strip. On a phone a row's title is above it, and comes last.
pub fn scroll_to_rows(rows: [Size]) {
  parts = rows.map(row => "#{ids.row(row)}") + [".corner"] + rows.map(row => "#{ids.row_name(row)}")
  strip = box_of(".strip")
  opening = Box { top: strip.bottom - strip.top, bottom: Window.size().1 }
  Window.scroll(
    "html",
    0,
    sight.distance(parts.map(part => box_of(part)), opening) - box_of("html").top,
  )
}

fn box_of(selector: Str) -> Box {
  rect = page.rect(selector) else panic("the calendar is always drawn")
  (top, bottom) = (rect.y.floor().to_int(), (rect.y + rect.height).ceil().to_int())
  Box { top: top else panic("a page is finite"), bottom: bottom else panic("a page is finite") }
}

fn start_at(day: Int) { @first_day = max(day, 0) }

fn scroll_to(x: F64) { Window.scroll("scroller", x.to_int_clamped(0, 1_000_000), 0) }

fn in_sight() -> Extent {
  (some(frame), some(sheet)) =
    (page.rect("#scroller"), page.rect("#sheet")) else panic("the calendar is always drawn")
  Extent { left: frame.x - sheet.x, width: frame.width }
}
