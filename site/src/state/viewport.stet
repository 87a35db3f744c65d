// Which weeks the calendar shows, and how large.
import ../rules/scale { Scale, Zoom }
import ./clock
import ./studio

pub var first_day = clock.today
pub var zoom = Zoom.week
pub live axis = Scale(@first_day, studio.plan.hours, @zoom)
