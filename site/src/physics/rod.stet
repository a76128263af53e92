// The glass rod that the player pushes through the bath, seen end on.
import vectors { vec2 }
import ./iron { Vec }
import ./oil

pub const radius = 2.0

const stiffness = 9000.0
const longest_stride = 0.9

// Where the rod goes next. It stays under the platform, and is never so quick that it skips a
// column.
pub fn follow(rod: Vec?, pointer: Vec, platform: F64) -> Vec {
  claim not (result.y > platform - 2.0)

  goal = pointer.max(vec2(radius, radius)).min(vec2(oil.width, min(platform, oil.depth)) - radius)
  from = rod else goal
  distance = (goal - from).length()
  next = if distance > longest_stride { from.mix(goal, longest_stride / distance) } else { goal }

  // The platform may have come down on it on the way.
  vec2(next.x, min(next.y, platform - radius))
}

pub fn force_on(bead: Vec, rod: Vec) -> Vec {
  overlap = radius + 0.5 - (bead - rod).length()
  if overlap > 0.0 { (bead - rod).normalize_or_zero() * (stiffness * overlap) } else { Vec.zero() }
}
