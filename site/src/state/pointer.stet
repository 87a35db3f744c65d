// Dragging a step with a mouse or a finger.
import browser
import extra/sortable/dragging
import ../rules/plan { StepRef }
import ./hand
import ./shown
import ./studio
import ./viewport

// How far from its left edge the block was grabbed, in pixels.
var grab_offset = 0.0

live drag = dragging.drag<StepRef>(
  on.lift: lift(value),
  on.follow: follow(),
  on.drop: hand.put_down(),
  on.cancel: hand.let_go(),
)

pub live is_dragging = @drag.is_lifted

task scroll_at_edges {
  run while @is_dragging

  var last_frame = await Window.next_frame()
  loop {
    frame = await Window.next_frame()
    @drag.scroll_near_edges(sheet(), frame - last_frame)
    last_frame = frame
    follow()
  }
}

pub fn press(ref: StepRef, event: PointerEvent) {
  if not @drag.begin(ref, event.handle) { return }
  @grab_offset = on_sheet(event.client_x) - viewport.axis.x_of(shown.plan.step(ref).start)
}

fn lift(ref: StepRef) {
  if not studio.plan.has(ref) { return }
  @drag.capture_in(sheet())
  hand.pick_up(ref)
}

// The block snaps to the nearest stop, so it hops over nights and rests against the wait before it.
fn follow() {
  left = on_sheet(@drag.pointer.x) - @grab_offset
  nearest = hand.reachable.min_by(start => (viewport.axis.x_of(start) - left).abs())
  if nearest is some(start) { hand.aim(start) }
}

fn on_sheet(client_x: F64) -> F64 { client_x - sheet().get_bounding_client_rect().x }

fn sheet() -> HTMLElement {
  document.get_element_by_id("sheet")?.as<HTMLElement>() else panic("the sheet is always drawn")
}
