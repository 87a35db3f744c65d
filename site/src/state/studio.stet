// Her plan, which is kept in the browser, and its history. Every change goes through `apply`.
import storage
import extra/undo as undoing
import ../rules/plan { Plan }
import ../rules/sample
import ./clock

// Until something is saved the plan is the sample, which mustn't slide along at midnight.
var first_opened = clock.today
live store = storage.slot("plan", sample.studio(@first_opened), on.outside_change: forget_history())
var history = undoing.History<Plan>.new()

pub live plan = @store.value
pub live is_unreadable = @store.is_unreadable
pub live can_undo = @history.can_undo()
pub live can_redo = @history.can_redo()

// A sentence about the last thing that happened.
pub var news: Text? = none

// A change is one step of the history, however many of a painting's steps it has pushed.
pub fn apply(changed: Plan, description: Str) {
  if changed == @plan { return }
  @news = description
  @history.record(@plan)
  @store.set(changed)
}

pub fn undo() {
  var restored = copy @plan
  if not @history.undo(edit restored) { return }
  @store.set(restored)
  @news = "Undone. Everything is back where it was."
}

pub fn redo() {
  var restored = copy @plan
  if not @history.redo(edit restored) { return }
  @store.set(restored)
  @news = "Redone."
}

// Undo would otherwise erase what she did in the other tab.
fn forget_history() {
  @history.clear()
  @news = "The plan was changed in another tab."
}
