// The moment at which she's looking into the studio.
import ./clock
import ./hand
import ./shown

var chosen: Int? = none

// The view follows the step in her hand. Until she has chosen a moment, it shows the next clash.
pub live slot: Int = if hand.held is some(ref) {
  shown.plan.step(ref).start
} else {
  @chosen else shown.open_clashes.first()?.span.from else clock.now
}

pub fn look_at(moment: Int) { @chosen = moment }
