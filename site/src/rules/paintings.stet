import json { Json }
import ./slots { Slot }
import ./steps { Step }

// The little picture that stands for a painting, which also gives its blocks their color.
pub table Picture | label: Str {
  harbor          | "Harbor"
  portrait        | "Portrait"
  lemons          | "Lemons"
  orchard         | "Orchard"
  nocturne        | "Nocturne"
  fox             | "Fox"
  peonies         | "Peonies"
  shapes          | "Shapes"
}

pub Picture is Json

pub data Painting {
  title: Text,
  // What a sentence calls it, such as "the harbor scene".
  nickname: Text,
  picture: Picture,
  collection: Slot,
  steps: List<Step> = [],
}

pub Painting is Json

// When its last step is dry, or none if it has no steps.
pub fn Painting.ready_at(self) -> Int? { @steps.last().map(step => step.dry_at()) }
