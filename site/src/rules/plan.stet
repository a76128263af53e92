// The player's drawing of the magnet's strength over time.
import ./battery { Strength }

pub const ticks_per_second = 60
pub const ticks_per_slot = 10
pub const slot_count = 36
pub const tick_count = slot_count * ticks_per_slot

pub type Slot = Int where 0 <= it < slot_count

// A place on the drawing.
pub data Mark { slot: Slot, strength: Strength }

pub type Plan { pub readonly strengths: List<Strength> } where strengths.size == slot_count

pub fn Plan.steady(strength: Strength) -> Plan {
  Plan { strengths: List.filled(slot_count, strength) }
}

pub fn Plan.with_strengths(take strengths: List<Strength>) -> Plan? {
  if strengths.size == slot_count { Plan { strengths } } else { none }
}

// Joins up these slots and strengths. The magnet is off outside them.
pub fn Plan.through(corners: [(Slot, Strength)]) -> Plan {
  marks = corners.map(((slot, strength)) => Mark { slot, strength })
  var plan = Plan.steady(0)
  for k in 1..marks.size { plan.draw(marks[k - 1], marks[k]) }
  plan
}

// Keeps this many slots from the start, and takes the rest from the other drawing.
pub fn Plan.continued_by(self, other: Plan, kept: Size) -> Plan {
  require kept <= slot_count

  Plan { strengths: @strengths[..kept] + other.strengths[kept..] }
}

// The magnet is off once the drawing has ended.
pub fn Plan.strength_at(self, tick: Size) -> Strength {
  if tick < tick_count { @strengths[tick / ticks_per_slot] } else { 0 }
}

// What the whole drawing would take from a battery that never ran out.
pub fn Plan.cost(self) -> Int {
  claim result == @asked_before(tick_count)

  proof whole_slots_add_up(self, slot_count)
  @strengths.sum(strength => Int(strength)) * ticks_per_slot
}

// The first tick that a battery of this size can't pay for in full, if there is one.
pub fn Plan.runs_flat_at(self, capacity: Size) -> Int? {
  claim match result {
    some(tick) =>
      0 <= tick < tick_count and @asked_before(tick) <= capacity < @asked_before(tick + 1)
    none => @asked_before(tick_count) <= capacity
  }

  var cost = 0
  for tick in 0..tick_count {
    cost += @strength_at(tick)
    if cost > capacity { return tick }
  }

  none
}

// Draws a straight line, so that a quick stroke leaves no gaps.
pub fn Plan.draw(edit self, from: Mark, to: Mark) {
  claim every slot in 0..slot_count {
    if min(from.slot, to.slot) <= slot <= max(from.slot, to.slot) {
      min(from.strength, to.strength) <= @strengths[slot] <= max(from.strength, to.strength)
    } else {
      @strengths[slot] == (old @strengths)[slot]
    }
  }

  claim @strengths[to.slot] == to.strength
  claim from.slot == to.slot or @strengths[from.slot] == from.strength

  (left, right) = if from.slot <= to.slot { (from, to) } else { (to, from) }
  for slot in left.slot..=right.slot { @strengths[slot] = strength_between(left, right, slot) }
}

fn strength_between(left: Mark, right: Mark, slot: Slot) -> Strength {
  if slot == right.slot { return right.strength }
  (behind, ahead) = (slot - left.slot, right.slot - slot)
  width = behind + ahead
  (left.strength * ahead + right.strength * behind + width / 2) / width
}

// ## What a drawing asks of the battery

// Adds up the ticks before this one, each at its bar's strength.
pub spec fn Plan.asked_before(self, tick: Int) -> Int {
  require 0 <= tick <= tick_count
  decreases tick

  if tick == 0 { 0 } else { @asked_before(tick - 1) + @strengths[(tick - 1) / 10] }
}

proof fn whole_slots_add_up(plan: Plan, slots: Int) {
  require 0 <= slots <= slot_count
  claim plan.asked_before(10 * slots) == 10 * plan.strengths[..slots].sum(strength => Int(strength))
  decreases slots

  if slots > 0 { whole_slots_add_up(plan, slots - 1) }
}

pub proof fn asking_only_grows(plan: Plan, earlier: Int, later: Int) {
  require 0 <= earlier <= later <= tick_count
  claim plan.asked_before(earlier) <= plan.asked_before(later)
  decreases later

  if earlier < later { asking_only_grows(plan, earlier, later - 1) }
}
