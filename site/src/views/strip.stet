// The strip above the calendar, which says what just happened, or what a drop would do.
import icons { Icon }
import ../rules/begun { has_begun }
import ../rules/clashes { Clash }
import ../rules/plan { StepRef }
import ../rules/safety
import ../rules/stops { Direction }
import ../state/clock
import ../state/editing
import ../state/hand
import ../state/ids
import ../state/shown
import ../state/studio
import ../wording

pub view Strip() {
  <div class="strip" class.holding={hand.held is not none}>
    <div class="message" role="status">
      if hand.held is some(ref) {
        <b>
          "{wording.job(shown.plan, ref)} · {wording.period(shown.plan.step(ref).handwork(), clock.today)}"
        </b>
        <Verdict held={ref}/>
      } else {
        <p>
          {
            studio.news
              else "Drag a bright block, or click to pick it up. Every place it could safely go lights up."
          }
        </p>
      }
    </div>
    if hand.held is some(ref) { <HeldTools held={ref}/> } else { <Legend/> }
  </div>
}

view Legend() {
  <div class="legend" aria-hidden="true">
    <span class="for-handwork">"Handwork"</span>
    <span class="for-drying">"Drying"</span>
    <span class="for-clash">"Clash"</span>
    <span class="for-night">"Nights and days off"</span>
  </div>
}

view Verdict(held: StepRef) {
  start = shown.plan.step(held).start
  pushes = wording.push_note(studio.plan, shown.plan, held)

  if has_begun(start, clock.now) {
    <p>"This time has already passed.{pushes}"</p>
  } else if safety.is_safe(studio.plan, held, start) {
    <p class="success">"It’s safe here.{pushes}"</p>
  } else if shown.open_clashes.first_where(clash => follows_from(clash, held)) is some(clash) {
    <p class="danger">
      {wording.sentence(shown.plan, clash)}
      if hand.lit.is_empty() {
        if hand.nearest_safe is some(elsewhere) {
          " Nowhere in these weeks is safe, but {wording.moment(elsewhere, clock.today)} is."
        } else {
          " Nowhere in these weeks is safe, so something else has to change."
        }
      }
    </p>
  }
}

fn follows_from(clash: Clash, held: StepRef) -> Bool {
  if clash.trouble is :late { return clash.cause.painting == held.painting }
  clash.steps().any(ref => ref == held or shown.plan.step(ref) != studio.plan.step(ref))
}

view HeldTools(held: StepRef) {
  // These buttons go when the step leaves her hand, so the focus returns to its block.
  fn release(keeps_move: Bool) {
    if keeps_move { hand.put_down() } else { hand.let_go() }
    Window.focus(ids.block(held))
  }

  <div class="tools">
    <Hop label="Earlier safe place" direction={:earlier}><Icon name={icons.chevrons_left}/></Hop>
    <Hop label="Later safe place" direction={:later}><Icon name={icons.chevrons_right}/></Hop>
    <button class="small" on.click={editing.open(:step(held))}>
      <Icon name={icons.pencil}/>"Edit"
    </button>
    <button class="small" on.click={release(keeps_move: false)}>"Put back"</button>
    <button class="small primary" on.click={release(keeps_move: true)}>"Put down"</button>
  </div>
}

view Hop(label: Str, direction: Direction, children: view()) {
  <button
    class="small icon"
    aria-label={label}
    data-tip={label}
    disabled={hand.next_among(hand.lit, direction) is none}
    on.click={hand.step_among(hand.lit, direction)}
  >
    children()
  </button>
}
