// One step of a treatment is some handwork, and then a wait while the work dries.
import json { Json }
import ./slots { Slot, Span }

pub table Room | label: Str {
  front        | "front room"
  back         | "back room"
}

// A painting dries wherever it was worked on. There are easels enough for all, but only one table.
pub table Place | room: Room | label: Str {
  flat_table    | :front     | "Flat table, front room"
  front_easel   | :front     | "Easel, front room"
  back_easel    | :back      | "Easel, back room"
}

pub Place is Json

// What handwork puts into the air of its room.
pub type Air = clean | dusty | damp
pub Air is Json

pub const longest_wait = 365 * slots.per_day

// Both of these are counts of slots.
pub type Work = Int where 1 <= it <= slots.per_day
pub type Wait = Int where 0 <= it <= longest_wait

pub data Step {
  name: Text,
  start: Slot,
  work: Work,
  wait: Wait = 0,
  place: Place = :front_easel,
  air: Air = :clean,
  // Dust or damp would spoil a tacky surface, from the first brushstroke until it's dry.
  is_tacky: Bool = false,
}

pub Step is Json

pub fn Step.work_ends(self) -> Int { @start + @work }

// Drying carries on through nights and weekends, so the working hours have no part in this.
pub fn Step.dry_at(self) -> Int { @start + @work + @wait }

pub fn Step.handwork(self) -> Span { Span { from: @start, to: @work_ends() } }

pub fn Step.drying(self) -> Span { Span { from: @work_ends(), to: @dry_at() } }

pub fn Step.booking(self) -> Span { Span { from: @start, to: @dry_at() } }
