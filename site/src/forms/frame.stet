import browser
import widgets/dialog
import ../state/clock
import ../state/editing
import ../wording

// The dialog round every form. A stray click outside doesn't throw away what she has typed.
pub view Frame(
  title: Str,
  problem: Text?,
  on.save,
  on.remove,
  on.agree,
  remove_label: Str? = none,
  children: view(),
) {
  <dialog.AlertDialog class="editor" role="dialog" aria-label={title} on.close={editing.close()}>
    <form id="editor" on.submit={on.save()} on.input={editing.withdraw_question()}>
      <h2>{title}</h2>
      children()
      <footer>
        if problem is some(message) { <p class="alert danger" role="alert">{message}</p> }
        if not editing.question.is_empty() { <Question on.agree={on.agree()}/> }
        if remove_label is some(label) {
          <button type="button" class="ghost danger" on.click={on.remove()}>{label}</button>
        }
        <button type="button" on.click={editing.close()}>"Cancel"</button>
        <button class="primary">"Save"</button>
      </footer>
    </form>
  </dialog.AlertDialog>
}

view Question(on.agree) {
  steps = editing.question.size.with_noun("step that has", "steps that have")

  <div class="alert warning question" role="alert">
    <p>"This would move {steps} already begun."</p>
    <ul>
      for i, move in editing.question key i { <li>{wording.would_move(move, clock.today)}</li> }
    </ul>
    <button type="button" class="small" on.click={on.agree()}>"Move it anyway"</button>
  </div>
}

// Has the browser check the fields and point out any mistake, as it does before Save.
pub fn check_fields() -> Bool {
  form = document.get_element_by_id("editor")?.as<HTMLFormElement>() else panic("a form is open")
  form.report_validity()
}
