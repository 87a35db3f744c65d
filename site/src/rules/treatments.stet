// The usual treatments. They're only starting points, since she can change any part of a step.
import ./slots { Slot }
import ./steps { Air, Place, Step }

pub table Treatment | label: Str      | work_hours: Int | wait_hours: Int | place: Place | air: Air {
  examining         | "Examining"     | 1               | 0               | :front_easel | :clean
  cleaning          | "Cleaning"      | 2               | 12              | :front_easel | :clean
  consolidating     | "Consolidating" | 2               | 20              | :flat_table  | :clean
  flattening        | "Flattening"    | 2               | 24              | :flat_table  | :damp
  gluing            | "Gluing"        | 2               | 48              | :flat_table  | :clean
  lining            | "Lining"        | 4               | 48              | :flat_table  | :clean
  filling           | "Filling"       | 2               | 16              | :front_easel | :clean
  sanding           | "Sanding"       | 2               | 0               | :front_easel | :dusty
  retouching        | "Retouching"    | 4               | 24              | :front_easel | :clean
  varnishing        | "Varnishing"    | 2               | 48              | :back_easel  | :clean
  framing           | "Framing"       | 1               | 0               | :front_easel | :clean
}

pub fn Treatment.step(self, start: Slot) -> Step {
  Step {
    name: @label,
    start,
    work: @work_hours * slots.per_hour,
    wait: @wait_hours * slots.per_hour,
    place: @place,
    air: @air,
    is_tacky: self is :retouching | :varnishing,
  }
}

// A run of treatments to give a painting that has just come in.
pub table Course | label: Str {
  freshen        | "Clean and varnish"
  mend           | "Mend a tear"
  reline         | "Line a weak canvas"
  undecided      | "No steps yet"
}

pub fn Course.treatments(self) -> List<Treatment> {
  match self {
    :freshen => [:examining, :cleaning, :varnishing]
    :mend => [:gluing, :filling, :sanding, :retouching, :varnishing]
    :reline => [:consolidating, :flattening, :lining, :framing]
    :undecided => []
  }
}

// They all have the same start, so they still need to be laid out.
pub fn Course.steps(self, start: Slot) -> List<Step> {
  @treatments().map(treatment => treatment.step(start))
}
