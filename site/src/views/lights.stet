// The places where the step in her hand could safely go. A glow covers the time that its handwork
// could take up, and each dot in the glow is a start.
import ../rules/plan { StepRef }
import ../rules/slots { Span }
import ../rules/stops
import ../state/clock
import ../state/hand
import ../state/studio
import ../state/viewport
import ../wording
import ./parts { Band }

pub view Lights(held: StepRef) {
  step = studio.plan.step(held)

  for run in stops.runs(hand.lit) key run.from {
    covered = Span { ..run, to: run.to - 1 + step.work }
    <Band class="glow" span={covered}>
      // The arrow keys reach these places, so Tab needn't stop at each.
      <button
        class="plain"
        tabindex="-1"
        aria-label="Safe: {wording.period(covered, clock.today)}"
        on.click={put_down_in(run, event.x)}
      ></button>
    </Band>
  }
  for start in hand.lit {
    <Band class="dot" span={Span { from: start, to: start + 1 }}/>
  }
  <Band class="origin" span={step.handwork()}/>
}

fn put_down_in(run: Span, offset: F64) {
  clicked = viewport.axis.slot_at(viewport.axis.x_of(run.from) + offset)
  hand.aim(clicked.clamp(run.from, run.to - 1))
  hand.put_down()
}
