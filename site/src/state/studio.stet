// Her plan.
import ../rules/sample
import ./clock

pub var plan = sample.studio(clock.today)
