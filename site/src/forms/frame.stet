import browser
import widgets/dialog
import ../rules/begun { Move }
import ../state/editing
import ./question { Question }

// The dialog round every form. A stray click outside doesn't throw away what she has typed.
pub view Frame(
  title: Str,
  problem: Text?,
  on.save,
  on.remove,
  on.agree,
  remove_label: Str? = none,
  asks_about: [Move] = [],
  children: view(),
) {
  <dialog.AlertDialog class="editor" role="dialog" aria-label={title} on.close={editing.close()}>
    <form id="editor" on.submit={on.save()}>
      <h2>{title}</h2>
      children()
      <footer>
        if problem is some(message) { <p class="alert danger" role="alert">{message}</p> }
        if not asks_about.is_empty() {
          <Question moves={asks_about} on.agree={if check_fields() { on.agree() }}/>
        }
        if remove_label is some(label) {
          <button type="button" class="ghost danger" on.click={on.remove()}>{label}</button>
        }
        <button type="button" on.click={editing.close()}>"Cancel"</button>
        <button class="primary">"Save"</button>
      </footer>
    </form>
  </dialog.AlertDialog>
}

// Has the browser check the fields and point out any mistake, as it does before Save.
pub fn check_fields() -> Bool {
  form = document.get_element_by_id("editor")?.as<HTMLFormElement>() else panic("a form is open")
  form.report_validity()
}
