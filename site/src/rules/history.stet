// The plans that Undo and Redo would bring back. A change is one step of the history, however many
// of a painting's steps it has pushed.
import extra/undo as undoing
import ./plan { Plan, StepRef }
import ./slots { Slot }

pub type History { plans: undoing.History<Plan> }
  claim @plans.max_steps == 1000

pub fn History.new() -> History {
  claim not result.can_undo() and not result.can_redo()

  History { plans: undoing.History<Plan>.new(max_steps: 1000) }
}

pub fn History.can_undo(self) -> Bool { @plans.can_undo() }

pub fn History.can_redo(self) -> Bool { @plans.can_redo() }

// Returns false if nothing changed, which leaves nothing to undo.
pub fn History.record(edit self, before: Plan, after: Plan) -> Bool {
  claim result == (after != before)
  claim if result { @can_undo() and not @can_redo() } else { identical(self, old self) }

  if after == before { return false }
  @plans.record(before)
  true
}

// The plan to go back to from this one.
pub fn History.undo(edit self, take plan: Plan) -> Plan? {
  claim (result is not none) == (old self).can_undo()

  if @plans.undo(edit plan) { plan } else { none }
}

pub fn History.redo(edit self, take plan: Plan) -> Plan? {
  claim (result is not none) == (old self).can_redo()

  if @plans.redo(edit plan) { plan } else { none }
}

// A claim can't make calls that edit, so these two make them, and are proved always to return true.
pub fn one_undo_puts_the_whole_push_back(
  take history: History,
  plan: Plan,
  ref: StepRef,
  start: Slot,
) -> Bool {
  require plan.has(ref)
  claim result

  var moved = copy plan
  moved.move_step(ref, start) catch _ { return moved == plan }
  if not history.record(plan, moved) { return moved == plan }
  history.undo(moved) == plan
}

pub fn any_change_is_undone_and_redone(take history: History, before: Plan, after: Plan) -> Bool {
  require after != before
  claim result

  history.record(before, after)
    and history.undo(after) == before
    and history.redo(before) == after
    and history.undo(after) == before
}
