import ./clashes
import ./fixtures { at, monday }
import ./safety
import ./slots { Span }

test "every step that clashes has somewhere safe to go within a week or so" {
  today = monday + each(0..7)
  plan = studio(today)
  soon = Span { from: at(today + 1, 0), to: at(today + 8, 0) }
  for ref in clashes.find(plan).flat_map(clash => clash.steps()) {
    expect not safety.safe_starts(plan, ref, soon, at(today, 23)).is_empty()
  }
}
