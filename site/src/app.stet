// A studio calendar for a paintings conservator, in which drying time is a booking.
import widgets/dialog
import widgets/tooltips
import ./forms/open_form { OpenForm }
import ./state/commands
import ./state/hand
import ./state/studio
import ./views/below { Below }
import ./views/calendar { Calendar }
import ./views/clash_list { ClashList }
import ./views/masthead { Masthead }
import ./views/more_menu
import ./views/rooms { Rooms }
import ./views/strip { Strip }

// No handler, even one that's added later, can save a plan behind the history's back.
claim never uses studio.save except [studio.apply, studio.undo, studio.redo]
claim never uses Storage.set except [studio.save]

// Nor can one undo or redo past a move that's still in her hand.
claim never uses studio.undo except [hand.undo]
claim never uses studio.redo except [hand.redo]

// Her whole plan is only replaced once she has said yes, or has picked a copy to open.
claim before more_menu.start_over(_, _) {
  dialog.confirm returned true or Files.read_text returned some(_)
}

view Page() {
  <main on.keydown={commands.press(event)}>
    <Masthead/>
    <div class="board"><Strip/><Calendar/></div>
    <Below><ClashList/><Rooms/></Below>
    <OpenForm/>
    <dialog.ConfirmDialog/>
    <tooltips.Tooltips/>
  </main>
}
