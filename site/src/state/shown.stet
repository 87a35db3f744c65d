// The plan as the page draws it, which includes a move that she's still making.
import ../rules/clashes
import ./clock
import ./hand
import ./studio

pub live plan = if hand.held is none { studio.plan } else { hand.preview }
pub live open_clashes = clashes.still_open(@plan, clock.now)
