// Her plan, which is kept in the browser, and its history. Every change goes through `apply`.
import storage
import ../rules/history { History }
import ../rules/plan { Plan }
import ../rules/sample
import ./clock

// Until something is saved the plan is the sample, which mustn't slide along at midnight.
var first_opened = clock.today
live store = storage.slot("plan", sample.studio(@first_opened), on.outside_change: forget_history())
var history = History()

pub live plan = @store.value
pub live is_unreadable = @store.is_unreadable
pub live can_undo = @history.can_undo()
pub live can_redo = @history.can_redo()

// A sentence about the last thing that happened.
pub var news: Text? = none

// These three each take one step of the history, and save what it leads to. That they give it the
// present plan is only tested.
pub fn apply(changed: Plan, description: Str) {
  claim History.record.calls.size == 1
  claim after History.record(_, _, _) returned true { save called }
  claim before save(saved) {
    last History.record(after: saved) returned true and saved == changed
  }

  if not @history.record(@plan, changed) { return }
  @news = description
  save(changed)
}

pub fn undo() {
  claim History.undo.calls.size == 1
  claim after History.undo(_, _) returned some(_) { save called }
  claim before save(saved) { last History.undo returned restored and restored == saved }

  save(@history.undo(@plan) else return)
  @news = "Undone. Everything is back where it was."
}

pub fn redo() {
  claim History.redo.calls.size == 1
  claim after History.redo(_, _) returned some(_) { save called }
  claim before save(saved) { last History.redo returned restored and restored == saved }

  save(@history.redo(@plan) else return)
  @news = "Redone."
}

fn save(saved: Plan) { @store.set(saved) }

// Undo would otherwise erase what she did in the other tab.
fn forget_history() {
  @history = History()
  @news = "The plan was changed in another tab."
}
