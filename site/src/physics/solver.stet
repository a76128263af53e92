// Moves the beads and the platform on by one tick. Nothing here knows what a column is. They form,
// bow and snap because of the forces between single beads. A page runs this module as Wasm.
import vectors { vec2 }
import ../rules/bath
import ../rules/battery { Strength, full_strength }
import ../rules/plan { ticks_per_second }
import ./iron { Grain, Vec }
import ./oil { Current }
import ./rod { force_on }

// The world runs in slow motion, so that there's time to watch a column give way.
pub const gravity = 6.0
pub const tick_seconds = 1.0 / F64(ticks_per_second)

// Iron is stiff, so a tick takes several small steps.
const steps_per_tick = 18
const step_seconds = tick_seconds / F64(steps_per_tick)

// No bead goes far enough in one tick to meet one that wasn't listed as its neighbor.
const top_speed = 60.0

const sieve_drag = 0.15

pub const stop_height = F64(bath.stop_height / bath.diameter)

// Either the hoist has the platform, and moves it to a height, or it's loose.
pub type Support = hoisted(height: F64) | loose(mass: F64)

// All that acts on the rig from outside during one tick.
pub data Drive { strength: Strength = 0, support: Support, churn: F64 = 0.0, rod: Vec? = none }

// The grains are in order of height, as the bath's beads are. `speed` is the platform's, upward.
pub data Bodies { grains: List<Grain>, platform: F64, speed: F64 }

// The field is 1 at the magnet's full strength, which is 20.
pub spec fn is_field_of(field: F64, strength: Strength) -> Bool { field == F64(strength) / 20.0 }

export fn after_tick(take bodies: Bodies, drive: Drive, seconds: F64) -> Bodies {
  claim result.grains.size == bodies.grains.size

  // Every bead is magnetized at each small step, and by the strength that it was driven at.
  claim before Grain.magnetize(_, field) { is_field_of(field, drive.strength) }
  claim if succeeds {
    Grain.magnetize.calls.size == steps_per_tick * bodies.grains.size
  }

  // A try is judged by where each tick leaves the platform. So one that's falling, and is on the
  // stops at any small step, has to be found there at the end.
  claim every Bodies.press_on_walls(meanwhile) returned _ {
    if drive.support is :loose(_) and meanwhile.platform == 14.0 { result.platform == 14.0 }
  }

  if drive.support is :hoisted(height) { bodies.speed = (height - bodies.platform) / tick_seconds }
  current = Current {
    platform: bodies.platform,
    platform_speed: bodies.speed,
    churn: drive.churn,
    seconds,
  }

  flows = bodies.grains.map(grain => current.velocity_at(grain.at))
  pairs = neighbors(bodies.grains)
  field = F64(drive.strength) / F64(full_strength)
  for done in 0..steps_per_tick {
    invariant bodies.grains.size == flows.size and Grain.magnetize.calls.size == done * flows.size

    for edit grain in bodies.grains { grain.forget_forces() }
    for (first, second) in pairs {
      iron.interact(edit bodies.grains, first, second, 220.0 * drive.churn)
    }

    if drive.rod is some(center) {
      for edit grain in bodies.grains { grain.force += force_on(grain.at, center) }
    }

    lift = bodies.press_on_walls()
    bodies.move_grains(flows, field)
    bodies.move_platform(drive.support, lift)
  }

  bodies
}

fn neighbors(grains: [Grain]) -> List<(Size, Size)> {
  var pairs = List<(Size, Size)>()
  for lower, grain in grains {
    for upper in lower + 1..grains.size {
      offset = grains[upper].at - grain.at
      if offset.y > iron.range { break }
      if offset.length_squared() < iron.range * iron.range { pairs.push((lower, upper)) }
    }
  }

  pairs
}

// Returns how hard the beads push up on the platform.
fn Bodies.press_on_walls(edit self) -> F64 {
  var lift = 0.0
  for edit grain in @grains {
    from_platform = grain.steel_force(@platform - grain.at.y, vec2(0.0, -1.0), @speed)
    lift -= from_platform.y
    if @platform >= oil.depth { grain.force.y -= oil.surface_tension(grain.at.y) }
    grain.force += from_platform
      + grain.steel_force(grain.at.y, vec2(0.0, 1.0), 0.0)
      + grain.glass_force(grain.at.x, vec2(1.0, 0.0))
      + grain.glass_force(oil.width - grain.at.x, vec2(-1.0, 0.0))
  }

  lift
}

fn Bodies.move_grains(edit self, flows: [Vec], field: F64) {
  claim @grains.size == old @grains.size
  claim if succeeds { Grain.magnetize.calls.size == @grains.size }

  for k, edit grain in @grains {
    grain.velocity += (grain.force + (flows[k] - grain.velocity) * oil.thickness) * step_seconds
    speed = grain.velocity.length()
    if speed > top_speed { grain.velocity *= top_speed / speed }
    grain.at += grain.velocity * step_seconds
    grain.magnetize(field)
  }
}

fn Bodies.move_platform(edit self, support: Support, lift: F64) {
  if support is :loose(mass) {
    // Only the hoist can lift it off the stops.
    if @platform == stop_height { return }
    if @platform < oil.depth { @speed += (lift / mass - sieve_drag * @speed) * step_seconds }
    @speed -= gravity * step_seconds
  }

  @platform += @speed * step_seconds
  if @platform <= stop_height { (@platform, @speed) = (stop_height, 0.0) }
}
