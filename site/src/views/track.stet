// One painting's row of the calendar.
import icons { Icon }
import ../rules/paintings { Painting }
import ../rules/plan { StepRef }
import ../rules/slots { Slot, Span }
import ../rules/steps { Step }
import ../state/clock
import ../state/editing
import ../state/hand
import ../state/ids
import ../state/pointer
import ../state/shown
import ../state/viewport
import ../wording
import ./lights { Lights }
import ./parts { Band }

pub view Track(index: Size, painting: Painting) {
  <div
    id={ids.row(index)}
    class="track paint-{painting.picture.name}"
    class.lit={hand.held?.painting == index}
    role="group"
    aria-label={painting.title}
  >
    if painting.arrival is some(arrival) { <Arrival arrival={arrival}/> }
    <Collection painting={painting}/>
    if hand.held is some(held) and held.painting == index { <Lights held={held}/> }
    for position, step in painting.steps key position {
      // A caption may run on until the next step begins.
      caption_ends = painting.steps.get(position + 1)?.start else slots.last_slot
      if step.dry_at() > viewport.axis.span.from {
        <Band class="caption" aria-hidden="true" span={Span { from: step.start, to: caption_ends }}>
          {step.name}
        </Band>
      }
      <Tail step={step}/>
      <Block
        ref={StepRef { painting: index, step: position }}
        step={step}
        nickname={painting.nickname}
      />
    }
    for i, clash in shown.open_clashes key i {
      if clash.steps().any(ref => ref.painting == index) {
        <Band class="clash-mark" aria-hidden="true" span={clash.span}>
          <span class="pin">"{i + 1}"</span>
        </Band>
      }
    }
  </div>
}

view Arrival(arrival: Slot) {
  <Band class="awaited" span={Span { from: 0, to: arrival }}/>

  // This isn't a Band, since it has no width if the painting comes at the very start of these days.
  if viewport.axis.span.has(arrival) {
    <div class="band arrival" style.width="{viewport.axis.x_of(arrival)}px">
      <span>"Arrives"</span><Icon name={icons.flag_triangle_left}/>
    </div>
  }
}

view Collection(painting: Painting) {
  is_shown = viewport.axis.span.has(painting.collection)
  afterwards = Span { from: painting.collection, to: slots.last_slot }

  <Band class="collected" class.flagged={is_shown} span={afterwards}>
    if is_shown {
      <Icon name={icons.flag}/>
      // The word would run into the caption of a step that's late.
      if painting.steps.all(step => step.dry_at() < painting.collection) { "Collection" }
    }
  </Band>
}

view Tail(step: Step) {
  is_flat = step.place == :flat_table

  <Band class="tail" class.tacky={step.is_tacky} class.flat={is_flat} span={step.drying()}>
    <span>
      if step.is_tacky {
        "tacky in the {step.place.room.label}"
      } else if is_flat {
        "drying on the table"
      } else {
        "drying"
      }
    </span>
  </Band>
}

view Block(ref: StepRef, step: Step, nickname: Str) {
  live is_held = hand.held == ref

  <Band class="block" class.held={@is_held} span={step.handwork()}>
    <button
      id={ids.block(ref)}
      class="plain"
      aria-label="{step.name} {nickname}"
      data-tip={wording.summary(step, clock.today)}
      aria-pressed={@is_held}
      on.dblclick={editing.open(:step(ref))}
      on.pointerdown={pointer.press(ref, event)}
      on.click={if @is_held { hand.put_down() } else { hand.pick_up(ref) }}
    >
      <StepIcon step={step}/>
    </button>
  </Band>
}

// The icon shows the step's strongest demand on the studio.
view StepIcon(step: Step) {
  match step.air {
    :dusty => <Icon name={icons.wind}/>
    :damp => <Icon name={icons.droplets}/>
    :clean if step.is_tacky => <Icon name={icons.paintbrush}/>
    :clean if step.place == :flat_table => <Icon name={icons.weight}/>
    :clean => <Icon name={icons.hand}/>
  }
}
