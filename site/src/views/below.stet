import page
import ../state/studio

// What's under the calendar. If this shrank while the page was scrolled to its end, the browser
// would scroll back, and the calendar would jump. So it keeps as much of its height as is in sight.
pub view Below(children: view()) {
  // There's nothing to keep until the page has been scrolled.
  var kept_height: F64? = none

  fn measure() {
    box = page.rect(".below") else panic("this view is drawn")
    room = F64(Window.size().1) - max(box.y, 0.0)
    @kept_height = room.clamp(0.0, box.height)
  }

  task follow_the_window {
    loop {
      await Window.wait_for(["scroll", "resize"])
      measure()
    }
  }

  // More also comes into sight when a row or the notice goes from above it.
  task follow_the_calendar {
    restart on studio.plan.paintings.size, studio.is_unreadable

    await next_draw()
    if @kept_height is not none { measure() }
  }

  <div class="below" style.min-height="{@kept_height else 0.0}px">children()</div>
}
