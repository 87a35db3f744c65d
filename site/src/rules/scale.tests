import ./fixtures { at, monday, next_monday, tuesday }

fn week() -> Scale { Scale(monday, Hours.nine_to_five(), :week) }

test "working hours are twelve times as wide as the rest" {
  expect week().x_of(at(monday, 9)) == 18.0
  expect week().x_of(at(tuesday, 0)) == 224.0
  expect week().x_of(at(next_monday, 0)) == 5.0 * 224.0 + 2.0 * 48.0
}

test "a span is cut off at the calendar's edge" {
  expect week().extent(Span { from: 0, to: at(monday, 10) }) == Extent { left: 0.0, width: 42.0 }
  expect week().extent(Span { from: 0, to: at(monday, 0) }) is none
}

test "every slot is found where it's drawn" {
  scale = Scale(monday, Hours.nine_to_five(), each(Zoom.days, Zoom.week, Zoom.fortnight))
  for slot in scale.span.from..scale.span.to { expect scale.slot_at(scale.x_of(slot)) == slot }
  expect scale.slot_at(-5.0) == scale.span.from
  expect scale.slot_at(1e6) == scale.span.to - 1
}
