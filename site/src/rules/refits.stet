// Fitting a whole painting again, for a clash that no small remedy settles.
import ./booking
import ./clashes { Clash }
import ./fitting
import ./paintings { Painting }
import ./plan { Plan }
import ./slots { Slot }

// A refit that would be late has a promise, to which it moves the collection.
pub data Refit { painting: Size, promise: Slot? }

// The paintings that a clash offers to refit, in the order that its sentence names them.
pub fn candidates(plan: Plan, clash: Clash, now: Slot) -> List<Size> {
  clash.steps()
    .filter(ref => clash.trouble is :late or plan.step(ref).start > now)
    .map(ref => ref.painting)
}

// There's none if a step fits nowhere, or no working half hour is left to promise.
pub fn suggest(plan: Plan, index: Size, now: Slot) -> Refit? {
  require index < plan.paintings.size

  painting = plan.paintings[index]
  setting = booking.setting_for(plan, index, painting.arrival, now)
  placed = fitting.fit(painting.steps, setting) catch _ { return none }
  ready = paintings.ready_at(placed)
  if ready <= painting.collection { return Refit { painting: index, promise: none } }
  Refit { painting: index, promise: try fitting.promise(ready, plan.hours, now) }
}

pub fn Refit.applied_to(self, take plan: Plan, now: Slot) -> Plan {
  was = plan.paintings[@painting]
  asked = Painting { ..was, collection: @promise else was.collection }
  booking.fit_in(edit plan, @painting, asked, now)
  plan
}

// Whether it would be in time if all the other work that hasn't begun made way.
pub fn could_be_in_time(plan: Plan, index: Size, now: Slot) -> Bool {
  require index < plan.paintings.size

  painting = plan.paintings[index]
  var setting = booking.setting_for(plan, index, painting.arrival, now)
  setting.others.retain(other => other.start <= now)
  placed = fitting.fit(painting.steps, setting) catch _ { return false }
  paintings.ready_at(placed) <= painting.collection
}
