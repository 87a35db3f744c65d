// A studio calendar for a paintings conservator, in which drying time is a booking.
import widgets/tooltips
import ./views/calendar { Calendar }

view Page() {
  <main>
    <header class="masthead"><h1>"While the Varnish " <em>"Dries"</em></h1></header>
    <div class="board"><Calendar/></div>
    <tooltips.Tooltips/>
  </main>
}
