// The plan as the page draws it.
import ../rules/clashes
import ./clock
import ./studio

pub live plan = studio.plan

// Nothing can be done about a clash that's over, so it isn't shown.
pub live open_clashes = clashes.find(@plan).filter(clash => clash.span.to > clock.now)
