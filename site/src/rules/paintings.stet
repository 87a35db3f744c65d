import json { Json }
import ./slots { Slot }
import ./steps { Step }

// The little picture that stands for a painting, which also gives its blocks their color.
pub table Picture | label: Str {
  harbor          | "Harbor"
  portrait        | "Portrait"
  lemons          | "Lemons"
  orchard         | "Orchard"
  nocturne        | "Nocturne"
  fox             | "Fox"
  peonies         | "Peonies"
  shapes          | "Shapes"
}

pub Picture is Json

pub data Painting {
  title: Text,
  // What a sentence calls it, such as "the harbor scene".
  nickname: Text,
  picture: Picture,
  // A painting with no arrival has been here all along.
  arrival: Slot? = none,
  collection: Slot,
  steps: List<Step> = [],
}

pub Painting is Json

// A painting is ready when its last step is dry. One with no steps always has been.
pub fn ready_at(steps: [Step]) -> Int {
  claim if steps.last() is some(last) { result == last.start + last.work + last.wait }

  steps.last()?.dry_at() else 0
}

pub fn Painting.is_late(self) -> Bool {
  claim result == any step in @steps { step.start + step.work + step.wait > @collection }

  @steps.any(step => step.dry_at() > @collection)
}

// The steps in a new order, which lists their old positions. Each takes over the start of the step
// whose position it now has, so they still need to be settled.
pub fn Painting.steps_in(self, order: [Size]) -> List<Step> {
  require order.sorted() == List.filled_by(@steps.size, position => position)
  claim result.size == @steps.size and every i in 0..result.size {
    result[i] == Step { ..@steps[order[i]], start: @steps[i].start }
  }

  // No step is lost or repeated, and each keeps its wait.
  claim is_permutation(result.map(unscheduled), @steps.map(unscheduled))

  reordered = List.filled_by(order.size, position => Step {
    ..@steps[order[position]],
    start: @steps[position].start,
  })

  proof permutation_map(order, order.sorted(), position => unscheduled_at(@steps, position))
  prove reordered.map(unscheduled) == order.map(position => unscheduled_at(@steps, position))
  prove @steps.map(unscheduled) == order.sorted().map(position => unscheduled_at(@steps, position))
  reordered
}

// All of a step but its start.
pub spec fn unscheduled(step: Step) -> Step { Step { ..step, start: 0 } }

// A lemma needs an answer for every position, so one that's out of range gets a blank step.
spec fn unscheduled_at(steps: [Step], position: Size) -> Step {
  unscheduled(steps.get(position) else Step { name: "", start: 0, work: 1 })
}

pub fn least_used_picture(paintings: [Painting]) -> Picture {
  Picture.all.min_by(picture => paintings.count(painting => painting.picture == picture))
    else panic("there are pictures")
}
