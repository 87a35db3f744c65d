// A studio calendar for a paintings conservator, in which drying time is a booking.
import widgets/tooltips
import ./views/calendar { Calendar }
import ./views/clash_list { ClashList }

view Page() {
  <main>
    <header class="masthead"><h1>"While the Varnish " <em>"Dries"</em></h1></header>
    <div class="board"><Calendar/></div>
    <div class="below"><ClashList/></div>
    <tooltips.Tooltips/>
  </main>
}
