// The two rooms, seen from the side like a doll's house.
import ../rules/plan { StepRef }
import ../rules/scene
import ../rules/steps { Place, Room }
import ../state/clock
import ../state/peek
import ../state/shown
import ../state/viewport
import ../wording
import ./parts { Thumbnail }

pub view Rooms() {
  span = viewport.axis.span

  <section class="rooms">
    <h2>"In the studio " <small>{wording.moment(peek.slot, clock.today)}</small></h2>
    <div class="house" class.closed={not shown.plan.hours.is_working(peek.slot)}>
      <Interior room={:front}>
        <Stands place={:flat_table}/>
        <Stands place={:front_easel}/>
      </Interior>
      <Interior room={:back}><Stands place={:back_easel}/></Interior>
    </div>
    <label>
      <small>"Point at the calendar, or slide, to look in at another time."</small>
      <input
        type="range"
        aria-label="Time to look in at"
        aria-valuetext={wording.moment(peek.slot, clock.today)}
        min={span.from}
        max={span.to - 1}
        value={peek.slot}
        on.input={peek.look_at(value)}
      />
    </label>
  </section>
}

view Interior(room: Room, children: view()) {
  is_dusty = scene.has_air(shown.plan, room, :dusty, peek.slot)
  is_damp = scene.has_air(shown.plan, room, :damp, peek.slot)

  <div class="room room-{room.name}" class.dusty={is_dusty} class.damp={is_damp}>
    <h3>
      {wording.capitalized(room.label)}
      if is_dusty { " · dusty" }
      if is_damp { " · damp" }
    </h3>
    children()
  </div>
}

view Stands(place: Place) {
  <div class={if place == :flat_table { "worktable" } else { "easels" }}>
    for ref in scene.steps_at(shown.plan, place, peek.slot) key ref.painting { <Canvas ref={ref}/> }
  </div>
}

view Canvas(ref: StepRef) {
  painting = shown.plan.paintings[ref.painting]
  step = shown.plan.step(ref)
  is_in_hand = step.handwork().has(peek.slot)
  is_clashing =
    shown.open_clashes.any(clash => clash.span.has(peek.slot) and clash.steps().has(ref))

  <figure
    class="paint-{painting.picture.name}"
    class.in-hand={is_in_hand}
    class.clashing={is_clashing}
    data-tip={painting.title}
  >
    <figcaption>
      <span class="sr-only">"{painting.title}: "</span>
      if is_in_hand { {step.name} } else if step.is_tacky { "tacky" } else { "drying" }
    </figcaption>
    <Thumbnail picture={painting.picture}/>
  </figure>
}
