// A studio calendar for a paintings conservator, in which drying time is a booking.
import widgets/tooltips
import ./forms/open_form { OpenForm }
import ./state/commands
import ./views/calendar { Calendar }
import ./views/clash_list { ClashList }
import ./views/ledge { Ledge }
import ./views/masthead { Masthead }
import ./views/rooms { Rooms }

view Page() {
  <main on.keydown={commands.press(event)}>
    <Masthead/>
    <div class="board"><Ledge/><Calendar/></div>
    <div class="below"><ClashList/><Rooms/></div>
    <OpenForm/>
    <tooltips.Tooltips/>
  </main>
}
