import json { Json }
import ./slots { Slot }
import ./steps { Step }

// The little picture that stands for a painting, which also gives its blocks their color.
pub table Picture | label: Str {
  harbor          | "Harbor"
  portrait        | "Portrait"
  lemons          | "Lemons"
  orchard         | "Orchard"
  nocturne        | "Nocturne"
  fox             | "Fox"
  peonies         | "Peonies"
  shapes          | "Shapes"
}

pub Picture is Json

pub data Painting {
  title: Text,
  // What a sentence calls it, such as "the harbor scene".
  nickname: Text,
  picture: Picture,
  collection: Slot,
  steps: List<Step> = [],
}

pub Painting is Json

pub fn Painting.is_late(self) -> Bool { @steps.any(step => step.dry_at() > @collection) }

// The steps in a new order, which lists their old positions. Each takes over the start of the step
// whose position it now has, so they still need to be settled.
pub fn Painting.steps_in(self, order: [Size]) -> List<Step> {
  List.filled_by(order.size, position => Step {
    ..@steps[order[position]],
    start: @steps[position].start,
  })
}

pub fn least_used_picture(paintings: [Painting]) -> Picture {
  Picture.all.min_by(picture => paintings.count(painting => painting.picture == picture))
    else panic("there are pictures")
}
