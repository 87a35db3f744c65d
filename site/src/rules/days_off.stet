// The dates on which she doesn't work, whatever her week says.
import json { Json }
import ./slots { Day }

// A run of days, which includes both its first and its last.
pub data Stretch { first: Day, last: Day } where first <= last
pub Stretch is Json

pub fn Stretch.has(self, day: Int) -> Bool { @first <= day <= @last }

pub type DaysOff { pub readonly stretches: List<Stretch> }
  // They're in date order, and none overlaps or touches another.
  // allow(slow-guard): she types each one in, so a working life has a few hundred.
  claim every later in 0..@stretches.size {
    every earlier in 0..later { @stretches[earlier].last + 1 < @stretches[later].first }
  }

pub DaysOff is Json

pub fn DaysOff.new() -> DaysOff { DaysOff { stretches: [] } }

pub fn DaysOff.has(self, day: Int) -> Bool { @stretches.any(stretch => stretch.has(day)) }

// Any stretches that this one overlaps or touches become one with it.
pub fn DaysOff.add(edit self, added: Stretch) {
  claim every day: Int {
    @has(day) == ((old self).has(day) or added.first <= day <= added.last)
  }

  var earlier = List<Stretch>(), joined = added, later = List<Stretch>()
  for stretch in @stretches {
    invariant joined.first <= added.first and added.last <= joined.last

    if stretch.last + 1 < added.first {
      earlier.push(stretch)
    } else if added.last + 1 < stretch.first {
      later.push(stretch)
    } else {
      joined = Stretch {
        first: min(joined.first, stretch.first),
        last: max(joined.last, stretch.last),
      }
    }
  }

  @stretches = earlier + [joined] + later
}

pub fn DaysOff.remove(edit self, index: Size) {
  require index < @stretches.size
  spec removed = (old @stretches)[index]
  claim every day: Int { @has(day) == ((old self).has(day) and not removed.has(day)) }

  _ = @stretches.remove(index)
}
