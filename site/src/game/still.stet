// All that there is to see of the bath at one moment. A try keeps one for each of its moments, so a
// replay runs no physics, and can go to any of them at once.
import ../physics/iron { Vec }
import ../physics/rig { Motion, Rig }
import ../rules/bath { Bath, BeadId, Height, bead_count }

// A bead that's squeezed this hard is white hot.
const heaviest_load = 3200.0

const level_count = 4096
pub const top_level = level_count - 1

pub type Level = Int where 0 <= it <= top_level

// How far it is from one moment toward the next.
pub type Quarters = Int where 0 <= it < 4

// What colors a bead, apart from whether it bears weight.
pub data Shade { magnetism: Level, strain: Level }

fn as_level(share: F64) -> Level {
  (share * F64(top_level)).round().to_int_clamped(0, top_level)
}

pub fn shade_of(motion: Motion) -> Shade {
  Shade {
    magnetism: as_level(motion.moment.length() * 0.9),
    strain: as_level(motion.load / heaviest_load),
  }
}

// The logbook can hold 13 million beads, so each is packed into two words, which its id indexes.
// `speed` and `felt` are the rig's, and `snaps` are where columns snapped in the tick just gone.
pub type Still {
  x_and_magnetism: List<u32>,
  y_and_strain: List<u32>,
  pub readonly platform: Height,
  pub readonly speed: F64,
  pub readonly felt: F64,
  pub readonly rod: Vec?,
  pub readonly snaps: List<Vec>,
} where x_and_magnetism.size == bead_count and y_and_strain.size == bead_count

pub spec fn Still.shows(self, rig: Rig, rod: Vec?) -> Bool {
  @platform == rig.bath.platform
    and identical(@felt, rig.felt)
    and identical(@rod, rod)
    and every bead in rig.bath.beads {
      @place(bead.id) == (bead.x, bead.y) and @shade(bead.id) == shade_of(rig.motions[bead.id])
    }
}

pub fn Still.new(rig: Rig, rod: Vec?, take snaps: List<Vec> = []) -> Still {
  claim result.shows(rig, rod)

  var x_and_magnetism = List.filled(bead_count, u32(0))
  var y_and_strain = List.filled(bead_count, u32(0))
  proof bath.no_bead_is_listed_twice(rig.bath)
  for bead in rig.bath.beads {
    shade = shade_of(rig.motions[bead.id])
    x_and_magnetism[bead.id] = u32(bead.x * level_count + shade.magnetism)
    y_and_strain[bead.id] = u32(bead.y * level_count + shade.strain)
  }

  Still {
    x_and_magnetism,
    y_and_strain,
    platform: rig.bath.platform,
    speed: rig.speed,
    felt: rig.felt,
    rod,
    snaps,
  }
}

fn Still.place(self, id: BeadId) -> (Int, Int) {
  (Int(@x_and_magnetism[id]) / level_count, Int(@y_and_strain[id]) / level_count)
}

pub fn Still.shade(self, id: BeadId) -> Shade {
  Shade {
    magnetism: Int(@x_and_magnetism[id]) % level_count,
    strain: Int(@y_and_strain[id]) % level_count,
  }
}

pub fn Still.bath(self) -> Bath {
  Bath(List.filled_by(bead_count, id => @place(id)), @platform)
}

// The bath this far on the way to the next moment's, with everything going in a straight line.
pub fn Still.bath_toward(self, next: Still, quarters: Quarters) -> Bath {
  places = List.filled_by(bead_count, id => {
    ((x, y), (next_x, next_y)) = (@place(id), next.place(id))
    (part_way(x, next_x, quarters), part_way(y, next_y, quarters))
  })

  Bath(places, part_way(@platform, next.platform, quarters))
}

// It always rounds down, so a bead that's under the platform at both ends stays under it.
fn part_way(from: Int, to: Int, quarters: Quarters) -> Int {
  (from * (4 - quarters) + to * quarters) / 4
}

// Each bath has every bead exactly once, so these two are the same, bead for bead.
pub proof fn a_still_puts_each_bead_back(taken: Still, rig: Rig, rod: Vec?) {
  require taken.shows(rig, rod)
  claim taken.bath().platform == rig.bath.platform
  claim every was in rig.bath.beads {
    every bead in taken.bath().beads { bead.id != was.id or bead == was }
  }
}

// It's that many quarters of the way, to within one of the bath's units.
spec fn is_part_way(at: Int, from: Int, to: Int, quarters: Int) -> Bool {
  (4 * (at - from) - quarters * (to - from)).abs() < 4
}

spec fn is_between(at: Int, from: Int, to: Int) -> Bool { min(from, to) <= at <= max(from, to) }

// `from` and `to` are the try's own rig at two moments. The harm that must never happen is a bead
// or the platform being shown beyond its places in those.
pub proof fn a_glide_goes_straight_and_never_beyond(
  taken: Still,
  next: Still,
  from: Rig,
  to: Rig,
  quarters: Quarters,
) {
  require taken.shows(from, taken.rod) and next.shows(to, next.rod)

  spec shown = taken.bath_toward(next, quarters)
  claim is_part_way(shown.platform, from.bath.platform, to.bath.platform, quarters)
  claim is_between(shown.platform, from.bath.platform, to.bath.platform)
  claim every bead in shown.beads {
    every start in from.bath.beads {
      every end in to.bath.beads {
        if start.id == bead.id == end.id {
          is_part_way(bead.x, start.x, end.x, quarters)
            and is_part_way(bead.y, start.y, end.y, quarters)
            and is_between(bead.x, start.x, end.x)
            and is_between(bead.y, start.y, end.y)
        }
      }
    }
  }
}
