// Her plan, which is kept in the browser, and its history. Every change goes through `apply`.
import json
import storage
import ../rules/history { History }
import ../rules/plan { Plan }
import ../rules/sample
import ../rules/slots
import ./clock

const storage_key = "plan"

// Until something is saved the plan is the sample, which mustn't slide along at midnight.
var first_opened = clock.today

live store = storage.slot(
  storage_key,
  sample.studio(@first_opened),
  on.outside_change: accept_outside_change(),
)

var history = History()

// A tab that was frozen may have missed another's saves, so it only replaces a plan that it's seen.
var seen_text = stored_text()
var is_behind = false

pub live plan = @store.value
pub live is_unreadable = @store.is_unreadable
pub live can_undo = @history.can_undo()
pub live can_redo = @history.can_redo()

// A sentence about the last thing that happened.
pub var news: Text? = none

// A date in last year's news would read as this year's.
task forget_news {
  restart on slots.date_of(clock.today).year

  @news = none
}

// These three each take one step of the history, and save what it leads to. That they give it the
// present plan is only tested.
pub fn apply(changed: Plan, description: Str) {
  claim History.record.calls.size == 1
  claim after History.record(_, _, _) returned true { save called }
  claim before save(saved, _) {
    last History.record(after: saved) returned true and saved == changed
  }

  if not @history.record(@plan, changed) { return }
  save(changed, description)
}

pub fn undo() {
  claim History.undo.calls.size == 1
  claim after History.undo(_, _) returned some(_) { save called }
  claim before save(saved, _) { last History.undo returned restored and restored == saved }

  save(@history.undo(@plan) else return, "Undone. Everything is back where it was.")
}

pub fn redo() {
  claim History.redo.calls.size == 1
  claim after History.redo(_, _) returned some(_) { save called }
  claim before save(saved, _) { last History.redo returned restored and restored == saved }

  save(@history.redo(@plan) else return, "Redone.")
}

// She's told what came of this even if it changed nothing, and so left nothing to undo.
pub fn apply_and_report(changed: Plan, description: Str) {
  if changed != @plan { return apply(changed, description) }
  @is_behind = stored_text() != @seen_text
  if not @is_behind { @news = description }
}

fn save(saved: Plan, description: Str) {
  @is_behind = stored_text() != @seen_text
  if @is_behind { return }
  @store.set(saved)
  @seen_text = stored_text()
  @news = description
}

// Reading again runs a handler, so the claims above couldn't be proved if `save` did this itself.
task catch_up {
  run while @is_behind

  @store.read_again()
  accept_outside_change()
  @news = "The plan was changed in another tab, so that wasn’t done. This is the newer plan."
  @is_behind = false
}

// The history goes, since Undo would otherwise erase what she did in the other tab.
fn accept_outside_change() {
  @history = History()
  @seen_text = stored_text()
  @news = "The plan was changed in another tab."
}

fn stored_text() -> Text? { Storage.get(:local, storage_key) }

// Every saved text that can't be read, with any that's still in the plan's place last. A save first
// copies such a text to "plan.unread", or if that's taken, to "plan.unread.2" and so on.
pub fn unreadable_plans() -> List<Text> {
  var found = Storage.keys(:local)
    .filter(key => key.starts_with("{storage_key}.unread"))
    .sorted_by(key => key.size)
    .filter_map(key => Storage.get(:local, key))
  if stored_text() is some(text) and json.try_decode<Plan>(text) is none {
    found.retain(other => other != text)
    found.push(text)
  }

  found
}
