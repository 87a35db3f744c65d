// Which weeks the calendar shows, and how large.
import page
import ../rules/scale { Scale, Zoom }
import ../rules/sight { Box }
import ../rules/slots { Span }
import ./clock
import ./studio

pub var first_day = clock.today
pub var zoom = Zoom.week
pub live axis = Scale(@first_day, studio.plan.hours, @zoom)

// The sheet needs scrolling only if days off make one week narrower than another.
pub fn turn(weeks: Int) {
  leftmost = in_sight().from
  was_at = @axis.x_of(leftmost)
  start_at(@first_day + 7 * weeks)
  turned = leftmost + weeks * slots.per_week
  if @axis.x_of(turned) != was_at { scroll_to(turned) }
}

pub fn go_to_today() {
  start_at(clock.today)
  scroll_to(@axis.span.from)
}

pub fn set_zoom(chosen: Zoom) {
  leftmost = in_sight().from
  @zoom = chosen
  scroll_to(leftmost)
}

pub fn bring_into_sight(slot: Int) {
  if in_sight().has(slot) { return }
  day = slots.day_of(slot)
  if not @axis.span.has(slot) { start_at(day - 7) }
  scroll_to(day * slots.per_day)
}

// Scrolls the page to these paintings' rows, and then the days and hours, as far as they fit below
// the strip. On a phone a row's title is above it, and comes last.
pub fn show_rows(rows: [Size]) {
  parts = rows.map(row => "#track-{row}") + [".corner"] + rows.map(row => "#name-{row}")
  strip = box_of(".ledge")
  opening = Box { top: strip.bottom - strip.top, bottom: Window.size().1 }
  Window.scroll(
    "html",
    0,
    sight.distance(parts.map(part => box_of(part)), opening) - box_of("html").top,
  )
}

fn box_of(selector: Str) -> Box {
  rect = page.rect(selector) else panic("the calendar is always drawn")
  (top, bottom) = (rect.y.floor().to_int(), (rect.y + rect.height).ceil().to_int())
  Box { top: top else panic("a page is finite"), bottom: bottom else panic("a page is finite") }
}

fn start_at(day: Int) { @first_day = max(day, 0) }

fn scroll_to(slot: Int) {
  Window.scroll("scroller", @axis.x_of(slot).to_int_clamped(0, 1_000_000), 0)
}

fn in_sight() -> Span {
  (some(frame), some(sheet)) =
    (page.rect("#scroller"), page.rect("#sheet")) else panic("the calendar is always drawn")
  left = frame.x - sheet.x
  Span { from: @axis.slot_at(left), to: @axis.slot_at(left + frame.width) }
}
