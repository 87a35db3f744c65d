import browser
import icons { Icon }
import json
import widgets/dialog
import widgets/menus { Menu, MenuItem }
import widgets/shortcuts
import ../rules/plan { Plan }
import ../rules/sample
import ../rules/slots
import ../state/clock
import ../state/commands
import ../state/hand
import ../state/studio
import ../state/viewport
import ./unreadable { UnreadableItems }

pub view MoreMenu() {
  var is_opening = false
  var shows_keys = false

  <Menu class="ghost icon" aria-label="More">
    view label() { <Icon name={icons.ellipsis}/> }
    <MenuItem on.click={download()}>"Download a copy"</MenuItem>
    <UnreadableItems/>
    <MenuItem on.click={@is_opening = true}>"Open a copy…"</MenuItem>
    <MenuItem on.click={empty_studio()}>"Empty the studio"</MenuItem>
    <MenuItem on.click={bring_back_sample()}>"Bring back the sample"</MenuItem>
    <MenuItem on.click={@shows_keys = true}>"Keyboard shortcuts"</MenuItem>
  </Menu>
  if @is_opening { <OpenCopy on.close={@is_opening = false}/> }
  if @shows_keys { <Keys on.close={@shows_keys = false}/> }
}

fn download() {
  contents = json.encode(hand.finish_move())
  Files.download(File([contents], "studio-{slots.date_of(clock.today)}.json"))
}

fn start_over(fresh: Plan, description: Str) {
  hand.put_down()
  studio.apply(fresh, "{description} Undo brings back what you had.")
  viewport.go_to_today()
}

action empty_studio() {
  skip if running

  if await agrees_to("Empty the studio", "{paintings_going()}.") {
    start_over(Plan(studio.plan.hours), "The studio is empty.")
  }
}

action bring_back_sample() {
  skip if running

  if lay_out_sample() is none { return }
  loss = "{paintings_going()}, and your working week will be reset."
  if await agrees_to("Bring back the sample", loss) {
    // She may have left the question until another day.
    start_over(lay_out_sample() else return, "This is the sample studio.")
  }
}

// A question counts the paintings that she had, so it goes if another tab changes them.
task withdraw_after_change {
  restart on studio.plan

  empty_studio.stop()
  bring_back_sample.stop()
}

fn agrees_to(command: Str, loss: Str) -> Bool {
  await dialog.confirm(
    "{command}?",
    detail: "{loss} Undo lasts only until you leave this page.",
    accept: command,
    is_destructive: true,
  )
}

fn paintings_going() -> Text {
  count = studio.plan.paintings.size
  "{if count == 0 { "No paintings" } else { count.with_noun("painting", "paintings") }} will go"
}

// If there's no room for it, she's told so.
fn lay_out_sample() -> Plan? {
  fresh = sample.around(studio.plan.hours.days_off, clock.today)
  if fresh is none {
    studio.apply_and_report(hand.finish_move(), "Your days off leave no room for the sample.")
  }

  fresh
}

view OpenCopy(on.close) {
  var failures = 0

  action open(file: File) {
    restart if running

    text = await Files.read_text(file)
    if text is some(saved) and json.try_decode<Plan>(saved) is some(opened) {
      start_over(opened, "Your copy is open.")
      await on.close()
    } else {
      @failures += 1
    }
  }

  <dialog.Dialog class="editor" aria-label="Open a copy" on.close={on.close()}>
    <form on.submit={on.close()}>
      <h2>"Open a copy"</h2>
      <label>
        "A copy that you downloaded"
        <input
          type="file"
          accept=".json"
          key={@failures}
          on.change={for file in event.files { open(file) }}
        />
      </label>
      if @failures > 0 {
        <p class="alert danger" role="alert">"That file isn’t a plan from this calendar."</p>
      }
      <footer><button>"Cancel"</button></footer>
    </form>
  </dialog.Dialog>
}

view Keys(on.close) {
  <dialog.Dialog class="editor" aria-label="Keyboard shortcuts" on.close={on.close()}>
    <form on.submit={on.close()}>
      <h2>"Keyboard shortcuts"</h2>
      <p>"Tab to a step. Enter picks it up, and Enter again puts it down."</p>
      <shortcuts.Sheet commands={commands.while_holding}/>
      <footer><button>"Close"</button></footer>
    </form>
  </dialog.Dialog>
}
