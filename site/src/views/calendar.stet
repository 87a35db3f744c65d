// The calendar has names down its left side, and beside them a sheet of days that scrolls.
import icons { Icon }
import ../rules/lanes { Lane }
import ../rules/paintings { Painting }
import ../rules/scale
import ../rules/slots { Span }
import ../state/clock
import ../state/editing
import ../state/ids
import ../state/peek
import ../state/pointer
import ../state/shown
import ../state/studio
import ../state/viewport
import ../wording
import ./lane { LaneRow }
import ./parts { Band, Thumbnail }
import ./track { Track }

pub view Calendar() {
  <section class="calendar zoom-{viewport.zoom.name}" aria-label="Calendar">
    <div class="names">
      <WeekButtons/>
      for index, painting in shown.plan.paintings key index {
        <Name index={index} painting={painting}/>
      }
      for lane in Lane.all {
        <div class="lane-name" aria-hidden="true">{lane.label}</div>
      }
    </div>
    <div id="scroller">
      <div
        id="sheet"
        class.dragging={pointer.is_dragging}
        on.pointermove={peek.look_at(viewport.axis.slot_at(event.x))}
        on.touchmove={if pointer.is_dragging { event.prevent_default() }}
        style.width="{viewport.axis.width()}px"
      >
        for day in viewport.first_day..viewport.first_day + scale.days_shown { <Day day={day}/> }
        <Band class="past" span={Span { from: 0, to: clock.now }}/>
        <Band class="peek" span={Span { from: peek.slot, to: peek.slot + 1 }}/>
        for index, painting in shown.plan.paintings key index {
          <Track index={index} painting={painting}/>
        }
        for lane in Lane.all { <LaneRow lane={lane}/> }
      </div>
    </div>
  </section>
}

view WeekButtons() {
  <div class="corner">
    <button class="small ghost icon" aria-label="A week earlier" on.click={viewport.turn(-1)}>
      <Icon name={icons.chevron_left}/>
    </button>
    <button class="small ghost" on.click={viewport.go_to_today()}>"Today"</button>
    <button class="small ghost icon" aria-label="A week later" on.click={viewport.turn(1)}>
      <Icon name={icons.chevron_right}/>
    </button>
  </div>
}

view Name(index: Size, painting: Painting) {
  <div id={ids.row_name(index)} class="name paint-{painting.picture.name}">
    <button
      class="plain"
      aria-label="Edit {painting.title}"
      data-tip="Edit “{painting.title}”"
      on.click={editing.open(:painting(index))}
    >
      <Thumbnail picture={painting.picture}/>
      <span>
        <cite>{painting.title}</cite>
        <small class.danger={painting.is_late()}>
          "Due {wording.moment(painting.collection, clock.today)}"
        </small>
      </span>
    </button>
    <button
      class="small ghost icon"
      aria-label="Add a step to {painting.title}"
      data-tip="Add a step"
      on.click={editing.open(:new_step(index))}
    >
      <Icon name={icons.plus}/>
    </button>
  </div>
}

view Day(day: Int) {
  midnight = day * slots.per_day
  shift = studio.plan.hours.shift_on(day)

  if shift.is_worked {
    <Band class="shift" span={Span { from: midnight + shift.opens, to: midnight + shift.closes }}/>
    for slot in midnight + shift.opens..midnight + shift.closes {
      if slot % slots.per_hour != 0 { continue }
      <Band class="hour" aria-hidden="true" span={Span { from: slot, to: slot + 1 }}>
        "{wording.clock_hour(slot)}"
      </Band>
    }
  }
  <Band
    class="day"
    class.today={day == clock.today}
    class.off={not shift.is_worked}
    span={Span { from: midnight, to: midnight + slots.per_day }}
  >
    if shift.is_worked and wording.other_year(day, clock.today) is some(year) {
      <div class="with-year">
        <span><b>{wording.weekday(day)}</b>" {wording.month_and_day(day)},"</span>
        " " <span>"{year}"</span>
      </div>
    } else {
      <b>{wording.weekday(day)}</b>
      if shift.is_worked { " {wording.month_and_day(day)}" }
    }
  </Band>
}
