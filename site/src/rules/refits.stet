// Fitting a whole painting again, for a clash that no small remedy settles.
import ./begun { has_begun }
import ./booking
import ./clashes { Clash }
import ./fitting { Setting }
import ./paintings { Painting }
import ./plan { Plan, changes_only, keeps_begun_work }
import ./push
import ./slots { Slot }
import ./steps { Step }

// A refit that would be late has a promise, to which it moves the collection.
pub data Refit { painting: Size, promise: Slot? }

// The paintings that a clash offers to refit, in the order that its sentence names them.
pub fn candidates(plan: Plan, clash: Clash, now: Slot) -> List<Size> {
  clash.steps()
    .filter(ref => clash.trouble is :late or not has_begun(plan.step(ref).start, now))
    .map(ref => ref.painting)
}

// There's none if a step fits nowhere, or no working half hour is left to promise.
pub fn suggest(plan: Plan, index: Size, now: Slot) -> Refit? {
  require index < plan.paintings.size
  spec was = plan.paintings[index]
  spec around = booking.setting_for(plan, index, was.arrival, now)
  claim if result is some(refit) { refit.painting == index }

  // The collection is left alone just when there's some way to be in time for it.
  claim (result is some(refit) and refit.promise is none) == can_be_in_time(was, around)

  // Otherwise it moves to the fit's promise, if there's a fit and a promise to give.
  claim if not can_be_in_time(was, around) {
    if fitting.fit(was.steps, around) returns fitted {
      result?.promise == fitting.promise(paintings.ready_at(fitted), plan.hours, now)
    } else {
      result is none
    }
  }

  painting = plan.paintings[index]
  setting = booking.setting_for(plan, index, painting.arrival, now)
  placed = fitting.fit(painting.steps, setting) catch _ { return none }
  ready = paintings.ready_at(placed)
  if ready <= painting.collection { return Refit { painting: index, promise: none } }
  Refit { painting: index, promise: try fitting.promise(ready, plan.hours, now) }
}

pub fn Refit.applied_to(self, take plan: Plan, now: Slot) -> Plan {
  require @painting < plan.paintings.size

  // One that's offered is never refused, and leaves its painting in time and out of harm's way.
  claim if suggest(old plan, @painting, now) == self {
    succeeds
      and changes_only(old plan, result, @painting)
      and keeps_begun_work(old plan, result, now)
      and booking.is_harmless(result, @painting, now)
      and not result.paintings[@painting].is_late()
      and result.paintings[@painting].collection
        == (@promise else (old plan).paintings[@painting].collection)
  }

  was = plan.paintings[@painting]
  asked = Painting { ..was, collection: @promise else was.collection }
  booking.fit_in(edit plan, @painting, asked, now)
  proof the_last_step_dries_last(plan, @painting)
  plan
}

proof fn the_last_step_dries_last(plan: Plan, index: Size) {
  require index < plan.paintings.size

  spec painting = plan.paintings[index]
  claim painting.is_late() == (paintings.ready_at(painting.steps) > painting.collection)

  if painting.steps.size > 0 {
    push.workable_steps_do_no_harm(
      painting.steps,
      painting.arrival,
      plan.hours,
      painting.steps.size - 1,
    )
  }
}

// Whether it would be in time if all the other work that hasn't begun made way.
pub fn could_be_in_time(plan: Plan, index: Size, now: Slot) -> Bool {
  require index < plan.paintings.size
  spec was = plan.paintings[index]
  spec around = booking.setting_for(plan, index, was.arrival, now)
  claim result == can_be_in_time(was, around.with_only_begun_work())

  painting = plan.paintings[index]
  setting = booking.setting_for(plan, index, painting.arrival, now).with_only_begun_work()
  placed = fitting.fit(painting.steps, setting) catch _ { return false }
  paintings.ready_at(placed) <= painting.collection
}

pub spec fn can_be_in_time(painting: Painting, setting: Setting) -> Bool {
  any layout: List<Step> {
    fitting.is_layout(painting.steps, layout, setting)
      and paintings.ready_at(layout) <= painting.collection
  }
}
