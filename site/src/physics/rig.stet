// The bath in motion. Each tick, the solver works out in floats where everything should go, and
// that's put back into a Bath, which is the only record of where things are.
import random
import vectors { vec2 }
import ../rules/bath { Bath, Bead, Height, bead_count, is_nearest_to }
import ./iron { Grain, Vec }
import ./oil
import ./solver { Bodies, Drive, gravity, tick_seconds }

// The saucer stands on felt, which passes on this share of a change in force each tick.
const cushioning = 0.09

pub data Motion { velocity: Vec = Vec.zero(), moment: Vec = Vec.zero(), load: F64 = 0.0 }

// `motions` is indexed by a bead's id. `speed` is the platform's, upward, and `felt` is the force
// on the cup as a multiple of its weight.
pub type Rig {
  pub readonly bath: Bath,
  pub readonly motions: List<Motion>,
  pub readonly speed: F64 = 0.0,
  pub readonly felt: F64 = 1.0,
  ticks: Size = 0,
} where motions.size == bead_count

pub fn in_diameters(length: Int) -> F64 { F64(length) / F64(bath.diameter) }

fn in_units(length: F64) -> Int { (length * F64(bath.diameter)).round().to_int_clamped() }

fn as_height(length: F64) -> Height { in_units(length).clamp(bath.stop_height, bath.top_height) }

const homes_per_row = 30

// Every try starts with a bead on each of these places, so one drawing always gives one result.
const homes: List<Vec> = scattered()

// The places are even but irregular, since each is somewhere in a cell of its own.
fn scattered() -> List<Vec> {
  cell = vec2(oil.width / F64(homes_per_row), (oil.depth - 0.6) / F64(bead_count / homes_per_row))
  var rng = random.new(3)
  List.filled_by(bead_count, k => {
    play = (cell - 1.0) * vec2(rng.float(), rng.float())
    cell * vec2(F64(k % homes_per_row), F64(k / homes_per_row)) + play + 0.5
  })
}

fn as_place(at: Vec) -> (Int, Int) { (in_units(at.x), in_units(at.y)) }

fn at_rest(places: [(Int, Int)], platform: Height) -> Rig {
  Rig { bath: Bath(places, platform), motions: List.filled(bead_count, Motion {}) }
}

pub fn Rig.new(platform: F64) -> Rig { at_rest(homes.map(as_place), as_height(platform)) }

// Moves each bead a share of the way to a home near it, and stills it.
pub fn Rig.settle(edit self, share: F64) {
  var places = List.filled(bead_count, (0, 0))
  for start in 0..bead_count by homes_per_row {
    row = @bath.beads[start..start + homes_per_row].sorted_by(bead => bead.x)
    for k, bead in row {
      places[bead.id] = as_place(homes[start + k].mix(center_of(bead), 1.0 - share))
    }
  }

  self = at_rest(places, @bath.platform)
}

pub fn Rig.platform(self) -> F64 { in_diameters(@bath.platform) }

pub fn center_of(bead: Bead) -> Vec { vec2(in_diameters(bead.x), in_diameters(bead.y)) }

pub fn Rig.step(edit self, drive: Drive) {
  // One step is one tick of the solver, with just this drive.
  claim solver.after_tick.calls.size == 1
  claim before solver.after_tick(_, given) { identical(given, drive) }

  // The platform goes through the solver too.
  claim before solver.after_tick(bodies) { bodies.platform == old @platform() }
  claim any solver.after_tick(_) returned moved { @bath.platform == as_height(moved.platform) }

  // The solver is handed every bead, and each goes where the solver sent it. One that was left out
  // would still be in the bath, but would jump to its corner.
  claim before solver.after_tick(bodies) {
    bodies.grains.size == bead_count
      and every at, bead in old @bath.beads { identical(bodies.grains[at].at, center_of(bead)) }
  }

  // A bead comes with no magnetism but what it had.
  claim before solver.after_tick(bodies) {
    every at, bead in old @bath.beads {
      identical(bodies.grains[at].moment, (old @motions)[bead.id].moment)
    }
  }

  claim any solver.after_tick(_) returned moved {
    moved.grains.size == bead_count and every at, was in old @bath.beads {
      every bead in @bath.beads {
        if bead.id == was.id {
          is_nearest_to(bead, as_place(moved.grains[at].at), @bath.platform)
        }
      }
    }
  }

  moved = solver.after_tick(@bodies(drive.churn), drive, F64(@ticks) * tick_seconds)
  var places = List.filled(bead_count, (0, 0))
  proof bath.no_bead_is_listed_twice(@bath)
  for k, grain in moved.grains {
    invariant every done in 0..k {
      places[@bath.beads[done].id] == as_place(moved.grains[done].at)
    }

    id = @bath.beads[k].id
    places[id] = as_place(grain.at)
    @motions[id] = Motion { velocity: grain.velocity, moment: grain.moment, load: grain.load }
  }

  // The hoist is gentle, so the cup feels only its own weight there.
  braking = if drive.support is :loose(_) { (moved.speed - @speed) / tick_seconds } else { 0.0 }
  @felt += (1.0 + braking / gravity - @felt) * cushioning
  @bath = Bath(places, as_height(moved.platform))
  @speed = moved.speed
  @ticks += 1
}

fn Rig.bodies(self, churn: F64) -> Bodies {
  grains = @bath.beads.map(bead => {
    motion = @motions[bead.id]
    kick = oil.jostle(@ticks * bath.width + bead.x) * (1.0 + 9.0 * churn)
    Grain { at: center_of(bead), velocity: motion.velocity + kick, moment: motion.moment }
  })

  Bodies { grains, platform: @platform(), speed: @speed }
}
