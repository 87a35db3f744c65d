import page

// What's under the calendar. If this shrank while the page was scrolled to its end, the browser
// would scroll back, and the calendar would jump. So it keeps as much of its height as is in sight.
pub view Below(children: view()) {
  var kept_height = 0.0

  task measure {
    loop {
      await Window.wait_for(["scroll", "resize"])
      box = page.rect(".below") else panic("this view is drawn")
      room = F64(Window.size().1) - max(box.y, 0.0)
      @kept_height = room.clamp(0.0, box.height)
    }
  }

  <div class="below" style.min-height="{@kept_height}px">children()</div>
}
