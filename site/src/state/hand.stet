// The step that she has picked up. Nothing is saved until she puts it down.
import ../rules/plan { Plan, StepRef }
import ../rules/safety
import ../rules/slots { Slot }
import ../rules/stops { Direction }
import ../wording
import ./clock
import ./ids
import ./studio
import ./viewport

data Grip { ref: StepRef, taken_from: Plan }

var grip: Grip? = none

// A step's position means nothing in another plan, so any change takes it out of her hand.
pub live held: StepRef? = if @grip is some(grip) and grip.taken_from == studio.plan {
  grip.ref
} else {
  none
}

// The plan as it would be if she put the step down now.
pub var preview = studio.plan

// To her, a move that's on the calendar is the latest change, even before she puts it down.
live has_moved = @held is not none and @preview != studio.plan
pub live can_undo = @has_moved or studio.can_undo
pub live can_redo = studio.can_redo and not @has_moved

pub live reachable: List<Slot> = if @held is some(ref) {
  stops.all(studio.plan, ref, viewport.axis.span)
} else {
  []
}

pub live lit: List<Slot> = if @held is some(ref) {
  safety.safe_starts(studio.plan, ref, viewport.axis.span, clock.now)
} else {
  []
}

// This looks beyond the weeks that are shown.
pub live nearest_safe: Slot? = if @held is some(ref) {
  safety.nearest_safe_start(studio.plan, ref, clock.now)
} else {
  none
}

// Without this, an undo that brought back the old plan would bring back the grip too.
task let_go_after_change {
  restart on studio.plan

  if @held is none { let_go() }
}

pub fn pick_up(ref: StepRef) {
  if @held == ref { return }
  taken_from = finish_move()
  @grip = Grip { ref, taken_from }
  @preview = studio.plan
}

// Each aim starts again from the saved plan, so pushed steps spring back when she retreats.
pub fn aim(start: Slot) {
  claim studio.apply never called

  ref = @held else return
  if @preview.step(ref).start == start { return }
  var moved = studio.plan

  // The step stays at its last stop if a later one can't be pushed. That takes the calendar's end,
  // or a sitting in the past that's longer than her days are now.
  moved.move_step(ref, start) catch _ { return }
  @preview = moved
}

// The next of these starts from where she's holding the step.
pub fn next_among(starts: [Slot], direction: Direction) -> Slot? {
  stops.next(starts, @preview.step(try @held).start, direction)
}

pub fn step_among(starts: [Slot], direction: Direction) {
  ref = @held else return
  aim(next_among(starts, direction) else return)
  Window.scroll_into_view(ids.block(ref))
}

pub fn put_down() {
  claim studio.apply.calls.size <= 1

  ref = @held else return
  let_go()
  studio.apply(@preview, wording.move_made(studio.plan, @preview, ref, clock.today))
}

// Going on to something else puts the step down where she has it. This returns the plan that she
// was looking at, which is now the saved one unless another tab got in first.
pub fn finish_move() -> Plan {
  seen = if @held is none { copy studio.plan } else { copy @preview }
  put_down()
  seen
}

pub fn let_go() { @grip = none }

pub fn undo() {
  if @has_moved { let_go() } else { studio.undo() }
}

pub fn redo() {
  if @can_redo { studio.redo() }
}
