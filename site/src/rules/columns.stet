// Which beads are shown as bearing weight.
import ./bath { Bath, Bead, diameter, radius }

part proofs/columns

// Two things touch if the gap between them is at most a twentieth of a bead.
const slack = diameter / 20
const reach = diameter + slack

// Beads that lie side by side pass no weight down, so one has to be at least this much higher.
const least_rise = diameter / 5

fn rests_on(upper: Bead, lower: Bead) -> Bool {
  (across, rise) = (upper.x - lower.x, upper.y - lower.y)
  least_rise <= rise <= reach and across * across + rise * rise <= reach * reach
}

fn touches_floor(bead: Bead) -> Bool { bead.y <= radius + slack }

fn touches_platform(bead: Bead, platform: Int) -> Bool { bead.y + radius + slack >= platform }

// Says of each of the bath's beads whether contacts run from the platform, through it, to the
// floor.
pub fn find_bearing(bath: Bath) -> List<Bool> {
  claim result.size == bath.beads.size
  claim every at in 0..result.size { result[at] == bears_weight(bath, at) }

  (pressed, standing) = (find_pressed(bath), find_standing(bath))
  List.filled_by(bath.beads.size, at => pressed[at] and standing[at])
}

// Works up from the floor, so that all that a bead could rest on has been decided already.
fn find_standing(bath: Bath) -> List<Bool> {
  claim result.size == bath.beads.size
  claim every at in 0..result.size { result[at] == is_joined_to_floor(bath, at) }

  var standing = List<Bool>()
  for at, bead in bath.beads {
    standing.push(touches_floor(bead) or rests_on_marked(bath, at, standing))
  }

  standing
}

// Works down from the platform in the same way.
fn find_pressed(bath: Bath) -> List<Bool> {
  claim result.size == bath.beads.size
  claim every at in 0..result.size { result[at] == is_joined_to_platform(bath, at) }

  var pressed = List.filled(bath.beads.size, false)
  for at, bead in reverse bath.beads {
    pressed[at] = touches_platform(bead, bath.platform) or carries_marked(bath, at, pressed)
  }

  pressed
}

// The beads are in order of height, so these two searches stop at the first that's out of reach.
fn rests_on_marked(bath: Bath, at: Size, marked: [Bool]) -> Bool {
  require at < bath.beads.size and at <= marked.size
  claim result == any lower in 0..at {
    marked[lower] and presses_on(bath.beads[at], bath.beads[lower])
  }

  bead = bath.beads[at]
  for lower in reverse 0..at {
    if bath.beads[lower].y < bead.y - reach { break }
    if marked[lower] and rests_on(bead, bath.beads[lower]) { return true }
  }

  false
}

fn carries_marked(bath: Bath, at: Size, marked: [Bool]) -> Bool {
  require at < marked.size and marked.size == bath.beads.size
  claim result == any upper in at + 1..marked.size {
    marked[upper] and presses_on(bath.beads[upper], bath.beads[at])
  }

  bead = bath.beads[at]
  for upper in at + 1..marked.size {
    if bath.beads[upper].y > bead.y + reach { break }
    if marked[upper] and rests_on(bath.beads[upper], bead) { return true }
  }

  false
}

// ## What bearing weight means
// This shares no function or constant with the code above, so that one slip can't change both. A
// bead is 10,000 wide, so a twentieth of one is 500, and a fifth is 2,000.

spec fn are_in_contact(a: Bead, b: Bead) -> Bool {
  (a.x - b.x) * (a.x - b.x) + (a.y - b.y) * (a.y - b.y) <= 10_500 * 10_500
}

spec fn presses_on(upper: Bead, lower: Bead) -> Bool {
  are_in_contact(upper, lower) and upper.y >= lower.y + 2000
}

spec fn is_on_floor(bead: Bead) -> Bool { bead.y - 5000 <= 500 }

spec fn is_against_platform(bead: Bead, bath: Bath) -> Bool {
  bath.platform - (bead.y + 5000) <= 500
}

pub spec fn bears_weight(bath: Bath, at: Int) -> Bool {
  is_joined_to_platform(bath, at) and is_joined_to_floor(bath, at)
}

spec fn is_joined_to_floor(bath: Bath, at: Int) -> Bool {
  decreases at

  bead = bath.beads.get(at) else return false
  is_on_floor(bead) or any lower in 0..at {
    presses_on(bead, bath.beads[lower]) and is_joined_to_floor(bath, lower)
  }
}

spec fn is_joined_to_platform(bath: Bath, at: Int) -> Bool {
  decreases bath.beads.size - at

  bead = bath.beads.get(at) else return false
  is_against_platform(bead, bath) or any upper in at + 1..bath.beads.size {
    presses_on(bath.beads[upper], bead) and is_joined_to_platform(bath, upper)
  }
}

// ## Whole columns
// The meaning above goes a bead at a time, and leans on the order of the bath's list. These two
// proofs show that it comes to what a player would say.

// `path` has the indexes of some of the bath's beads, from the top one down.
spec data Column { path: [Int] }

spec fn is_chain(bath: Bath, path: [Int]) -> Bool {
  path.size > 0
    and (every at in path { 0 <= at < bath.beads.size })
    and every k in 1..path.size { presses_on(bath.beads[path[k - 1]], bath.beads[path[k]]) }
}

spec fn Column.spans(self, bath: Bath) -> Bool {
  is_chain(bath, @path)
    and is_against_platform(bath.beads[@path[0]], bath)
    and is_on_floor(bath.beads[@path[@path.size - 1]])
}

pub proof fn a_whole_column_bears_weight(bath: Bath, path: [Int], k: Int) {
  require Column { path }.spans(bath) and 0 <= k < path.size
  claim bears_weight(bath, path[k])

  column_hangs_from_platform(bath, Column { path }, k)
  column_stands_on_floor(bath, Column { path }, k)
}

pub proof fn only_a_whole_column_bears_weight(bath: Bath, at: Size) {
  require bears_weight(bath, at)
  claim any column: Column { column.spans(bath) and column.path.has(at) }

  prove column_through(bath, at).spans(bath)
}

// ## The harm that must never happen

// The beads fall into two lots, with a gap of any shape between them. The upper lot is clear of the
// floor, and the lower lot is clear of the platform.
spec fn is_cut(bath: Bath, is_upper: [Bool]) -> Bool {
  is_upper.size == bath.beads.size and every at, bead in bath.beads {
    if is_upper[at] {
      not is_on_floor(bead)
        and every k, other in bath.beads { is_upper[k] or not are_in_contact(bead, other) }
    } else {
      not is_against_platform(bead, bath)
    }
  }
}

// Nothing is said to bear weight once every column has been cut, whether across or at a slant.
pub proof fn no_weight_crosses_a_cut(bath: Bath, is_upper: [Bool], at: Size) {
  require is_cut(bath, is_upper) and at < bath.beads.size
  claim not bears_weight(bath, at)

  if bears_weight(bath, at) {
    column = column_through(bath, at)
    column_stays_above_cut(bath, is_upper, column, column.path.size - 1)
  }
}

// A level line that every bead misses by over a twentieth of its width.
spec fn is_clear_oil(bath: Bath, height: Int) -> Bool {
  0 <= height <= bath.platform
    and every bead in bath.beads { bead.y < height - 5500 or bead.y > height + 5500 }
}

// Nothing is said to bear weight while a layer of clear oil lies between platform and floor.
// That's one shape of cut, with the beads above the line as the upper lot.
pub proof fn no_weight_crosses_clear_oil(bath: Bath, height: Int, at: Size) {
  require is_clear_oil(bath, height) and at < bath.beads.size
  claim not bears_weight(bath, at)

  no_weight_crosses_a_cut(bath, bath.beads.map(bead => bead.y > height), at)
}
