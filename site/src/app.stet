// A studio calendar for a paintings conservator, in which drying time is a booking.
import widgets/tooltips
import ./views/calendar { Calendar }
import ./views/clash_list { ClashList }
import ./views/masthead { Masthead }

view Page() {
  <main>
    <Masthead/>
    <div class="board"><Calendar/></div>
    <div class="below"><ClashList/></div>
    <tooltips.Tooltips/>
  </main>
}
