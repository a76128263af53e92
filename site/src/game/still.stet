// All that there is to see of the bath at one moment. A try keeps one for each of its moments, so a
// replay runs no physics, and can go to any of them at once.
import ../physics/iron { Vec }
import ../physics/rig { Motion, Rig }
import ../rules/bath { Bath, BeadId, Height, bead_count }

// A bead that's squeezed this hard is white hot.
const heaviest_load = 3200.0

const level_count = 4096
pub const top_level = level_count - 1

pub type Level = Int where 0 <= it <= top_level

// What colors a bead, apart from whether it bears weight.
pub data Shade { magnetism: Level, strain: Level }

fn as_level(share: F64) -> Level {
  (share * F64(top_level)).round().to_int_clamped(0, top_level)
}

pub fn shade_of(motion: Motion) -> Shade {
  Shade {
    magnetism: as_level(motion.moment.length() * 0.9),
    strain: as_level(motion.load / heaviest_load),
  }
}

// The logbook can hold 13 million beads, so each is packed into two words, which its id indexes.
// `speed` and `felt` are the rig's, and `snaps` are where columns snapped in the tick just gone.
pub type Still {
  x_and_magnetism: List<u32>,
  y_and_strain: List<u32>,
  pub readonly platform: Height,
  pub readonly speed: F64,
  pub readonly felt: F64,
  pub readonly rod: Vec?,
  pub readonly snaps: List<Vec>,
} where x_and_magnetism.size == bead_count and y_and_strain.size == bead_count

pub spec fn Still.shows(self, rig: Rig, rod: Vec?) -> Bool {
  @platform == rig.bath.platform
    and identical(@felt, rig.felt)
    and identical(@rod, rod)
    and every bead in rig.bath.beads {
      @place(bead.id) == (bead.x, bead.y) and @shade(bead.id) == shade_of(rig.motions[bead.id])
    }
}

pub fn Still.new(rig: Rig, rod: Vec?, take snaps: List<Vec> = []) -> Still {
  claim result.shows(rig, rod)

  var x_and_magnetism = List.filled(bead_count, u32(0))
  var y_and_strain = List.filled(bead_count, u32(0))
  proof bath.no_bead_is_listed_twice(rig.bath)
  for bead in rig.bath.beads {
    shade = shade_of(rig.motions[bead.id])
    x_and_magnetism[bead.id] = u32(bead.x * level_count + shade.magnetism)
    y_and_strain[bead.id] = u32(bead.y * level_count + shade.strain)
  }

  Still {
    x_and_magnetism,
    y_and_strain,
    platform: rig.bath.platform,
    speed: rig.speed,
    felt: rig.felt,
    rod,
    snaps,
  }
}

pub fn Still.place(self, id: BeadId) -> (Int, Int) {
  (Int(@x_and_magnetism[id]) / level_count, Int(@y_and_strain[id]) / level_count)
}

pub fn Still.shade(self, id: BeadId) -> Shade {
  Shade {
    magnetism: Int(@x_and_magnetism[id]) % level_count,
    strain: Int(@y_and_strain[id]) % level_count,
  }
}

pub fn Still.bath(self) -> Bath {
  Bath(List.filled_by(bead_count, id => @place(id)), @platform)
}

// Each bath has every bead exactly once, so these two are the same, bead for bead.
pub proof fn a_still_puts_each_bead_back(taken: Still, rig: Rig, rod: Vec?) {
  require taken.shows(rig, rod)
  claim taken.bath().platform == rig.bath.platform
  claim every was in rig.bath.beads {
    every bead in taken.bath().beads { bead.id != was.id or bead == was }
  }
}
