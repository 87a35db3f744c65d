import icons { Icon }
import ../rules/scale { Zoom }
import ../state/editing
import ../state/hand
import ../state/viewport
import ./more_menu { MoreMenu }
import ./unreadable { UnreadableNotice }

pub view Masthead() {
  <header class="masthead">
    <h1>"While the Varnish " <em>"Dries"</em></h1>
    <div class="tools">
      <div class="segmented" role="group" aria-label="Zoom">
        for zoom in Zoom.all {
          <button aria-pressed={viewport.zoom == zoom} on.click={viewport.set_zoom(zoom)}>
            {zoom.label}
          </button>
        }
      </div>
      <button class="ghost" disabled={not hand.can_undo} aria-label="Undo" on.click={hand.undo()}>
        <Icon name={icons.undo_2}/><span class="wide-only">"Undo"</span>
      </button>
      <button class="ghost" disabled={not hand.can_redo} aria-label="Redo" on.click={hand.redo()}>
        <Icon name={icons.redo_2}/><span class="wide-only">"Redo"</span>
      </button>
      <button class="ghost" aria-label="Hours" on.click={editing.open(:hours)}>
        <Icon name={icons.clock}/><span class="wide-only">"Hours"</span>
      </button>
      <button class="primary" aria-label="Add painting" on.click={editing.open(:new_painting)}>
        <Icon name={icons.plus}/><span class="wide-only">"Add painting"</span>
      </button>
      <MoreMenu/>
    </div>
  </header>
  <UnreadableNotice/>
}
