// The plan as the page draws it, which includes a move that she's still making.
import ../rules/clashes
import ./clock
import ./hand
import ./studio

pub live plan = if hand.held is none { studio.plan } else { hand.preview }

// Nothing can be done about a clash that's over, so it isn't shown.
pub live open_clashes = clashes.find(@plan).filter(clash => clash.span.to > clock.now)
