// The three ways in which the page takes her to something on the calendar. Each scrolls sideways to
// its start. They're meant to differ in what else they bring into sight, and in what gets the
// focus.
import ../rules/clashes { Clash }
import ../rules/plan { Plan, StepRef }
import ./ids
import ./peek
import ./studio
import ./viewport

// She asked for this very step, with Show. So its whole block comes into sight, and takes the
// focus, ready to be picked up. If another tab got in first, the step may be gone, and she stays
// put.
pub fn shown_step(changed: Plan, ref: StepRef) {
  if studio.plan != changed { return }
  viewport.scroll_sideways_to(changed.step(ref).start)
  Window.scroll_into_view(ids.block(ref))
  Window.focus(ids.block(ref))
}

// She only saved a step's form. So its row comes into sight, and the focus goes back to where she
// opened the form. This goes to the start that she asked for, even if another tab got in first.
pub fn saved_step(changed: Plan, ref: StepRef) {
  viewport.scroll_sideways_to(changed.step(ref).start)
  Window.scroll_into_view(ids.row(ref.painting))
}

// A clash is about a time, and often two paintings. So the rooms show that time, and both rows and
// the days come into sight. The focus stays on the link, and a step in her hand stays there.
pub fn linked_clash(clash: Clash) {
  peek.look_at(clash.span.from)
  viewport.scroll_sideways_to(clash.span.from)
  viewport.scroll_to_rows(clash.steps().map(ref => ref.painting))
}
