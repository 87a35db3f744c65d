import unicode
import ../rules/booking
import ../rules/plan { StepRef }
import ../rules/slots
import ../rules/steps { Air, Place, Step }
import ../rules/treatments { Treatment }
import ../state/clock
import ../state/editing
import ../state/go_to
import ../state/studio
import ../wording
import ./fields { MomentFields, When }
import ./frame { Frame }
import ./question { asking }

pub view EditStep(ref: StepRef) {
  var step = studio.plan.step(ref)
  var starts = When.of(@step.start)
  var problem: Text? = none
  live asked = asking((@step, @starts))

  fn save(has_agreed: Bool) {
    start = @starts.sent_slot()
    var changed = copy studio.plan
    changed.set_step(ref, Step { ..tidied(@step), start }) catch refusal {
      @problem = wording.no_room(refusal, changed.hours)
      return
    }

    @problem = none
    (were, steps) =
      (studio.plan.paintings[ref.painting].steps, changed.paintings[ref.painting].steps)
    entered: Size? = if start != @step.start { ref.step } else { none }
    if not @asked.allows(were, steps, has_agreed, entered: entered) { return }

    editing.save(
      changed,
      wording.booked(changed, ref, clock.today) + wording.push_note(studio.plan, changed, ref),
    )
    go_to.saved_step(changed, ref)
  }

  fn remove() {
    var changed = copy studio.plan
    changed.remove_step(ref)
    editing.save(
      changed,
      "{wording.job(studio.plan, ref)} is off the calendar. Undo brings it back.",
    )
  }

  <Frame
    title={wording.job(studio.plan, ref)}
    problem={@problem}
    asks_about={@asked.moves}
    remove_label="Remove step"
    on.save={save(has_agreed: false)}
    on.agree={save(has_agreed: true)}
    on.remove={remove()}
  >
    <StepFields step={edit @step}/>
    <MomentFields label="Starts" when={edit @starts}/>
    <small>"If you can’t start then, it goes to the first time that you can."</small>
  </Frame>
}

pub view NewStep(painting: Size) {
  var treatment = Treatment.cleaning
  var step = @treatment.step(clock.now)
  var problem: Text? = none

  fn save() {
    var changed = copy studio.plan
    ref = booking.book(edit changed, painting, tidied(@step), clock.now) catch refusal {
      @problem = wording.no_room(refusal, changed.hours)
      return
    }

    editing.save(changed, wording.booked(changed, ref, clock.today))
    go_to.saved_step(changed, ref)
  }

  <Frame
    title="A new step for {studio.plan.paintings[painting].nickname}"
    problem={@problem}
    on.save={save()}
  >
    <label>
      "Start from"
      <select value={edit @treatment} on.change={@step = @treatment.step(clock.now)}>
        for choice in Treatment.all { <option value={choice.name}>{choice.label}</option> }
      </select>
    </label>
    <StepFields step={edit @step} key={@treatment}/>
    <small>
      "It goes after the last step, at the first time that clashes with no other painting."
    </small>
  </Frame>
}

fn tidied(step: Step) -> Step { Step { ..step, name: unicode.trim(step.name) } }

view StepFields(edit step: Step) {
  <label>
    "What you’re doing"
    <input
      required
      pattern={`.*\S.*`}
      maxlength="40"
      placeholder="A word such as Sanding"
      value={edit @step.name}
    />
  </label>
  <div class="two">
    <label>
      "Handwork"
      <select value={edit @step.work}>
        for count in 1..=max(studio.plan.hours.longest_shift(), @step.work) {
          <option value="{count}">{wording.length(count)}</option>
        }
      </select>
    </label>
    <DryingField wait={edit @step.wait}/>
  </div>
  <div class="two">
    <label>
      "Where it stays"
      <select value={edit @step.place}>
        for place in Place.all { <option value={place.name}>{place.label}</option> }
      </select>
    </label>
    <label>
      "The air while you work"
      <select value={edit @step.air}>
        for air in Air.all {
          <option value={air.name}>{wording.capitalized(air.name)}</option>
        }
      </select>
    </label>
  </div>
  <label>
    <input type="checkbox" checked={edit @step.is_tacky}/>
    "It’s tacky until dry, so keep dust and damp away"
  </label>
}

// The browser won't send the form while this is blank, out of range or not a count of half hours.
view DryingField(edit wait: steps.Wait) {
  var hours: F64? = F64(@wait) / 2.0

  fn store() {
    if @hours is some(hours) { @wait = (hours * 2.0).to_int_clamped(0, steps.longest_wait) }
  }

  <label>
    "Hours of drying"
    <input
      type="number"
      aria-label="Hours of drying"
      required
      min="0"
      max={steps.longest_wait / 2}
      step="0.5"
      value={edit @hours}
      on.input={store()}
    />
    <small>
      if @wait >= slots.per_day {
        "That’s {wording.length(@wait)}."
      } else {
        "Nights and weekends count."
      }
    </small>
  </label>
}
