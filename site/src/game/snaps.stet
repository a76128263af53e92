// Where columns snap, which is where the scene puts its sparks.
import ../physics/iron { Vec }
import ../physics/rig { Rig, center_of }
import ../rules/bath { bead_count }

// A bead has snapped out of its column if it shoots sideways just after carrying a heavy load.
const snapping_load = 700.0
const snapping_speed = 4.8

// `recent_loads` is indexed by a bead's id.
pub type SnapFinder { recent_loads: List<F64> }

pub fn SnapFinder.new() -> SnapFinder { SnapFinder { recent_loads: List.filled(bead_count, 0.0) } }

// Follows the rig through one tick, and returns the places of the beads that snapped in it.
pub fn SnapFinder.step(edit self, rig: Rig, is_magnet_on: Bool) -> List<Vec> {
  var places = List<Vec>()
  for bead in rig.bath.beads {
    motion = rig.motions[bead.id]
    load = if is_magnet_on { @recent_loads[bead.id] * 0.85 + motion.load * 0.15 } else { 0.0 }
    has_snapped = load > snapping_load and motion.velocity.x.abs() > snapping_speed
    if has_snapped { places.push(center_of(bead)) }
    @recent_loads[bead.id] = if has_snapped { 0.0 } else { load }
  }

  places
}
