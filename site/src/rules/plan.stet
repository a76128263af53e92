// The player's drawing of the magnet's strength over time.
import ./battery { Strength }

pub const ticks_per_second = 60
pub const ticks_per_slot = 10
pub const slot_count = 36
pub const tick_count = slot_count * ticks_per_slot

pub type Slot = Int where 0 <= it < slot_count

// A place on the drawing.
pub data Mark { slot: Slot, strength: Strength }

pub type Plan { pub readonly strengths: List<Strength> } where strengths.size == slot_count

pub fn Plan.steady(strength: Strength) -> Plan {
  Plan { strengths: List.filled(slot_count, strength) }
}

// Joins up these slots and strengths. The magnet is off outside them.
pub fn Plan.through(corners: [(Slot, Strength)]) -> Plan {
  marks = corners.map(((slot, strength)) => Mark { slot, strength })
  var plan = Plan.steady(0)
  for k in 1..marks.size { plan.draw(marks[k - 1], marks[k]) }
  plan
}

// Keeps this many slots from the start, and takes the rest from the other drawing.
pub fn Plan.continued_by(self, other: Plan, kept: Size) -> Plan {
  require kept <= slot_count

  Plan { strengths: @strengths[..kept] + other.strengths[kept..] }
}

// The magnet is off once the drawing has ended.
pub fn Plan.strength_at(self, tick: Size) -> Strength {
  if tick < tick_count { @strengths[tick / ticks_per_slot] } else { 0 }
}

// What the whole drawing would take from a battery that never ran out.
pub fn Plan.cost(self) -> Int { @strengths.sum(strength => Int(strength)) * ticks_per_slot }

// The first tick that a battery of this size can't pay for in full, if there is one.
pub fn Plan.runs_flat_at(self, capacity: Size) -> Int? {
  var cost = 0
  for tick in 0..tick_count {
    cost += @strength_at(tick)
    if cost > capacity { return tick }
  }

  none
}

// Draws a straight line, so that a quick stroke leaves no gaps.
pub fn Plan.draw(edit self, from: Mark, to: Mark) {
  (left, right) = if from.slot <= to.slot { (from, to) } else { (to, from) }
  for slot in left.slot..=right.slot { @strengths[slot] = strength_between(left, right, slot) }
}

fn strength_between(left: Mark, right: Mark, slot: Slot) -> Strength {
  if slot == right.slot { return right.strength }
  (behind, ahead) = (slot - left.slot, right.slot - slot)
  width = behind + ahead
  (left.strength * ahead + right.strength * behind + width / 2) / width
}
