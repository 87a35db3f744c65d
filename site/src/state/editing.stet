// Which form is open.
import ../rules/plan { Plan, StepRef }
import ./hand
import ./studio

pub type Form = step(StepRef) | new_step(painting: Size) | painting(Size) | new_painting | hours

data Opened { form: Form, plan: Plan }

var opened: Opened? = none

// A form names things by their positions, so it only applies to the plan that it was opened on.
pub live form: Form? = if @opened is some(opened) and opened.plan == studio.plan {
  opened.form
} else {
  none
}

task close_after_change {
  restart on studio.plan

  if @form is none { close() }
}

pub fn open(form: Form) { @opened = Opened { form, plan: hand.finish_move() } }

pub fn close() { @opened = none }

pub fn save(changed: Plan, description: Str) {
  close()
  studio.apply(changed, description)
}

// The same, but she's told what came of it even if it changed nothing.
pub fn save_and_report(changed: Plan, description: Str) {
  close()
  studio.apply_and_report(changed, description)
}
