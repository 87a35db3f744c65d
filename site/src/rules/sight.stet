// How far to scroll the page, so that she sees what she asked to.

// The edges of something, in pixels down from the top of the window.
pub data Box { top: Int, bottom: Int }

// The boxes come in order of importance. Each is brought into the opening if it fits there with
// those that came before it and fitted. A distance above 0 scrolls down.
pub fn distance(boxes: [Box], opening: Box) -> Int {
  require not boxes.is_empty()

  // The first is never left above the opening, even if it's too tall for it.
  claim boxes[0].top - result >= opening.top

  // No other distance would show more of the list, counting from its beginning.
  claim every count in 1..=boxes.size {
    every other: Int {
      if shows(boxes[..count], opening, other) { shows(boxes[..count], opening, result) }
    }
  }

  claim if shows(boxes, opening, 0) { result == 0 }

  var wanted = boxes[0]
  for at, box in boxes {
    invariant every count in 1..=boxes.size {
      every other: Int {
        if shows(boxes[..count], opening, other) {
          wanted.bottom - wanted.top <= opening.bottom - opening.top
            and (if at <= count {
              opening.top <= wanted.top - other and wanted.bottom - other <= opening.bottom
            })
            and every i in 0..min(at, count) {
              wanted.top <= boxes[i].top and boxes[i].bottom <= wanted.bottom
            }
        }
      }
    }

    both = Box { top: min(wanted.top, box.top), bottom: max(wanted.bottom, box.bottom) }
    if both.bottom - both.top <= opening.bottom - opening.top { wanted = both }
  }

  min(max(wanted.bottom - opening.bottom, 0), wanted.top - opening.top)
}

spec fn shows(boxes: [Box], opening: Box, scrolled: Int) -> Bool {
  every box in boxes {
    opening.top <= box.top - scrolled and box.bottom - scrolled <= opening.bottom
  }
}
