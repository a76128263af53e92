// How iron beads pull and push on each other and on the walls. Lengths are in bead diameters, times
// are in seconds, and a bead's mass is 1.
import vectors { vec2 }

pub type Vec = vectors.Vec2<F64>

// Beads that are farther apart than this ignore each other.
pub const range = 3.5

const attraction = 1100.0
const stiffness = 220_000.0
const damping = 110.0
const friction = 0.25
const grip = 200.0

// Each bead is magnetized by its neighbors as well as by the magnet. That's what makes a chain bow
// like a rod, where it would otherwise crumple into a zigzag.
const induction = 0.11
const saturation = 3.0

// `moment` is the bead's own magnetism, and `load` is how hard it's squeezed from above and below.
// That, `force` and `nearby_field` are added up afresh for each small step.
pub data Grain {
  at: Vec,
  velocity: Vec = Vec.zero(),
  moment: Vec = Vec.zero(),
  force: Vec = Vec.zero(),
  nearby_field: Vec = Vec.zero(),
  load: F64 = 0.0,
}

pub fn Grain.forget_forces(edit self) {
  (@force, @nearby_field, @load) = (Vec.zero(), Vec.zero(), 0.0)
}

// Adds what two beads do to each other. `spread` nudges them apart while the bath is being mixed.
pub fn interact(edit grains: [Grain], first: Size, second: Size, spread: F64) {
  offset = grains[first].at - grains[second].at
  distance = offset.length()
  normal = if distance > 0.0 { offset / distance } else { vec2(1.0, 0.0) }
  (own, other) = (grains[first].moment, grains[second].moment)
  nearness = 1.0 / max(distance, 1.0)
  falloff = nearness * nearness * nearness * (range - distance).clamp(0.0, 1.0)

  pull = dipole_force(own, other, normal) * (falloff * nearness)
  var force = pull + normal * (spread * max(2.0 - distance, 0.0))

  // These beads are far softer than real iron. So they meet early, by just as much as their pull
  // will squeeze them. Otherwise a column would spring longer as the magnet weakened, and kick the
  // cup.
  overlap = 1.0 - distance + max(-pull.dot(normal), 0.0) / stiffness
  if overlap > 0.0 {
    force += contact_force(
      overlap,
      normal,
      grains[first].velocity - grains[second].velocity,
      friction,
    )
  }

  load = force.y * offset.y / 2.0
  grains[first].receive(force, dipole_field(other, normal) * falloff, load)
  grains[second].receive(force * -1.0, dipole_field(own, normal) * falloff, load)
}

inline fn Grain.receive(edit self, force: Vec, field: Vec, load: F64) {
  @force += force
  @nearby_field += field
  @load += load
}

inline fn dipole_field(moment: Vec, normal: Vec) -> Vec {
  normal * (3.0 * moment.dot(normal)) - moment
}

inline fn dipole_force(own: Vec, other: Vec, normal: Vec) -> Vec {
  (a, b) = (own.dot(normal), other.dot(normal))
  (other * a + own * b + normal * (own.dot(other) - 5.0 * a * b)) * attraction
}

inline fn contact_force(overlap: F64, normal: Vec, velocity: Vec, roughness: F64) -> Vec {
  push = max(stiffness * overlap - damping * velocity.dot(normal), 0.0)
  along = normal.perpendicular()
  rub = max(min(-grip * velocity.dot(along), roughness * push), -roughness * push)
  normal * push + along * rub
}

// The force on a bead from a flat wall that's `gap` from its center, and faces along `normal`.
pub fn Grain.glass_force(self, gap: F64, normal: Vec) -> Vec {
  if gap < 0.5 { contact_force(0.5 - gap, normal, @velocity, 0.0) } else { Vec.zero() }
}

// The floor and the platform are rough steel, which a magnetized bead clings to.
pub fn Grain.steel_force(self, gap: F64, normal: Vec, wall_speed: F64) -> Vec {
  if gap > range / 2.0 { return Vec.zero() }
  cling = normal * (-attraction * @moment.y * @moment.y / max(2.0 * gap, 1.0).powi(4))
  if gap >= 0.5 { return cling }
  cling + contact_force(0.5 - gap, normal, @velocity - vec2(0.0, wall_speed), 1.0)
}

// `field` is the magnet's own, which points straight up.
pub fn Grain.magnetize(edit self, field: F64) {
  wanted = vec2(0.0, field) + @nearby_field * induction
  (size, most) = (wanted.length(), saturation * field)
  @moment = if size > most { wanted * (most / size) } else { wanted }
}
