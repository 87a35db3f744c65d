import ../rules/lanes { Lane }
import ../state/shown
import ./parts { Band }

// A lane only repeats what the tracks and the clashes say, so a screen reader skips it.
pub view LaneRow(lane: Lane) {
  <div id="lane-{lane.name}" class="lane" aria-hidden="true">
    for index, painting in shown.plan.paintings key index {
      for position, step in painting.steps key position {
        if lane.drying_of(step) is some(span) {
          <Band class="waiting paint-{painting.picture.name}" span={span}/>
        }
        if lane.handwork_of(step) is some(span) {
          <Band class="working paint-{painting.picture.name}" span={span}/>
        }
      }
    }
    for i, clash in shown.open_clashes key i {
      if lane.shows(clash, shown.plan) { <Band class="clash-mark" span={clash.span}/> }
    }
  </div>
}
