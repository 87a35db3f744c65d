// Small pieces that several views share.
import ../rules/paintings { Picture }
import ../rules/slots { Span }
import ../state/viewport

// A box that covers a span of the calendar, and isn't drawn if that's out of view.
pub view Band(span: Span, children: view(), ...div) {
  if viewport.axis.extent(span) is some(extent) {
    <div class="band" style.left="{extent.left}px" style.width="{extent.width}px" ...>
      children()
    </div>
  }
}

pub view Thumbnail(picture: Picture) {
  <img class="thumbnail" src="/pictures/{picture.name}.svg" alt="" draggable="false"/>
}
