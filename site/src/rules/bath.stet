// Where the beads and the platform are, in whole numbers. The physics only proposes where they
// should go next, so these rules hold whatever it does.

pub const bead_count = 600

// Lengths are measured from the bath's bottom left corner, with y running up.
pub const diameter = 10_000
pub const radius = diameter / 2
pub const width = 56 * diameter
pub const depth = 32 * diameter

// The platform hits bottom when it lands on these, which leaves room under it for every bead.
pub const stop_height = 14 * diameter
pub const top_height = 50 * diameter

// A bead under load sinks a little into whatever it's pressed against, but its center always stays
// this far inside.
pub const margin = radius / 2

pub type BeadId = Int where 0 <= it < bead_count
pub type Across = Int where margin <= it <= width - margin
pub type Up = Int where margin <= it <= depth - margin
pub type Height = Int where stop_height <= it <= top_height

pub data Bead { id: BeadId, x: Across, y: Up }

// `platform` is the height of the platform's underside.
pub type Bath { pub readonly beads: List<Bead>, pub readonly platform: Height }
  // No bead is ever gained, lost or swapped for a copy of another.
  claim @beads.size == bead_count
  claim every id in 0..bead_count { @beads.count(bead => bead.id == id) == 1 }
  // None slips through the platform.
  claim every bead in @beads { bead.y + margin <= @platform }
  // They're listed from the floor up, so a bead's neighbors are near it in the list.
  claim every upper in 0..@beads.size {
    every lower in 0..upper { @beads[lower].y <= @beads[upper].y }
  }

// The bead is at that place, or else against whatever keeps it from getting there.
pub spec fn is_nearest_to(bead: Bead, place: (Int, Int), platform: Int) -> Bool {
  (x, y) = place
  ceiling = min(depth, platform) - margin
  (bead.x == x or (x < bead.x == margin) or (x > bead.x == width - margin))
    and (bead.y == y or (y < bead.y == margin) or (y > bead.y == ceiling))
}

// Puts each bead at `places[id]`, or as near to it as the glass, the oil and the platform allow.
pub fn Bath.new(places: [(Int, Int)], platform: Height) -> Bath {
  require places.size == bead_count
  claim result.platform == platform
  claim every bead in result.beads { is_nearest_to(bead, places[bead.id], platform) }

  var beads = List<Bead>()
  for id, (x, y) in places {
    // Each bead so far has been placed once, and the rest not at all.
    invariant every other in 0..bead_count {
      beads.count(bead => bead.id == other) == (if other < id { 1 } else { 0 })
    }

    beads.push(Bead {
      id,
      x: x.clamp(margin, width - margin),
      y: y.clamp(margin, min(depth, platform) - margin),
    })
  }

  // Ties go by x, so that the order depends on where the beads are, and not on which is which.
  beads.sort_by(bead => bead.y * width + bead.x)
  Bath { beads, platform }
}

pub proof fn no_bead_is_listed_twice(bath: Bath) {
  claim every later in 0..bead_count {
    every earlier in 0..later { bath.beads[earlier].id != bath.beads[later].id }
  } by {
    ids_differ(bath.beads, earlier, later, bath.beads[later].id)
  }
}

proof fn ids_differ(beads: [Bead], earlier: Int, later: Int, id: Int) {
  require 0 <= earlier < later < beads.size and beads[later].id == id
  require beads.count(bead => bead.id == id) == 1
  claim beads[earlier].id != id
}
