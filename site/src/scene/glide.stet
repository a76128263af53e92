// All that's drawn between two moments of a replay. Each thing goes straight from its place in the
// one to its place in the other. If it's in only one of them, it stays as the earlier has it.
import shading { mix }
import ../game/replay { Quarters, Replay }
import ../game/still { Still }
import ../physics/iron { Vec }
import ../physics/rig { Rig, in_diameters }
import ../rules/bath { Bath, bead_count }
import ./beads
import ./instruments { reading }
import ./sight { Sight, ballast_fall_at }

pub fn sight_between(replay: Replay) -> Sight {
  require replay.quarters > 0

  (from, to, share) = (replay.still(), replay.next_still(), F64(replay.quarters) / 4.0)
  glided = bath_between(from, to, replay.quarters)
  platform = in_diameters(glided.platform)
  Sight {
    cup: replay.row.cup,
    // The shades are the earlier moment's, but gold goes by where the beads are drawn.
    looks: beads.looks_in(glided, from),
    platform,
    rod: rod_between(from.rod, to.rod, share),
    // Hitting bottom is far off the dial, so going by the force would make the needle jump.
    needle: reading(from.felt) + (reading(to.felt) - reading(from.felt)) * share,
    ballast_fall: fall_between(replay, share, in_diameters(from.platform) - platform),
  }
}

pub fn bath_between(from: Still, to: Still, quarters: Quarters) -> Bath {
  places = List.filled_by(bead_count, id => {
    ((x, y), (next_x, next_y)) = (from.place(id), to.place(id))
    (part_way(x, next_x, quarters), part_way(y, next_y, quarters))
  })

  Bath(places, part_way(from.platform, to.platform, quarters))
}

// It always rounds down, so a bead that's under the platform at both ends stays under it.
fn part_way(from: Int, to: Int, quarters: Quarters) -> Int {
  (from * (4 - quarters) + to * quarters) / 4
}

fn rod_between(from: Vec?, to: Vec?, share: F64) -> Vec? {
  if from is some(start) and to is some(end) { start.mix(end, share) } else { from }
}

// The fall is measured from the platform, so for the weights to stay still it grows by as much as
// that has sunk.
fn fall_between(replay: Replay, share: F64, sunk: F64) -> F32? {
  fall = try ballast_fall_at(replay, replay.moment)
  match ballast_fall_at(replay, replay.moment + 1) {
    some(next_fall) => mix(fall, next_fall, F32(share))
    none => fall + F32(sunk)
  }
}

// ## Where a glide may go

// It's that many quarters of the way, to within one of the bath's units.
spec fn is_part_way(at: Int, from: Int, to: Int, quarters: Int) -> Bool {
  (4 * (at - from) - quarters * (to - from)).abs() < 4
}

spec fn is_between(at: Int, from: Int, to: Int) -> Bool { min(from, to) <= at <= max(from, to) }

// `from` and `to` are the try's own rig at two moments. The harm that must never happen is a bead
// or the platform being shown beyond its places in those.
pub proof fn a_glide_goes_straight_and_never_beyond(
  taken: Still,
  next: Still,
  from: Rig,
  to: Rig,
  quarters: Quarters,
) {
  require taken.shows(from, taken.rod) and next.shows(to, next.rod)

  spec shown = bath_between(taken, next, quarters)
  claim is_part_way(shown.platform, from.bath.platform, to.bath.platform, quarters)
  claim is_between(shown.platform, from.bath.platform, to.bath.platform)
  claim every bead in shown.beads {
    every start in from.bath.beads {
      every end in to.bath.beads {
        if start.id == bead.id == end.id {
          is_part_way(bead.x, start.x, end.x, quarters)
            and is_part_way(bead.y, start.y, end.y, quarters)
            and is_between(bead.x, start.x, end.x)
            and is_between(bead.y, start.y, end.y)
        }
      }
    }
  }
}
