// How the oil flows, and so carries the beads.
import math { pi }
import shading
import vectors { vec2 }
import ../rules/bath
import ./iron { Vec }

pub const width = F64(bath.width / bath.diameter)
pub const depth = F64(bath.depth / bath.diameter)

// Each second, a bead loses this many times its speed through the oil.
pub const thickness = 9.0

// The platform is a sieve, and drags this share of the oil along with it.
const entrainment = 0.9

// `churn` goes from 0 to 1 as the mixer starts.
pub data Current { platform: F64, platform_speed: F64, churn: F64, seconds: F64 }

pub fn Current.velocity_at(self, at: Vec) -> Vec {
  dragged = if @platform < depth { entrainment * @platform_speed * at.y / @platform } else { 0.0 }
  vec2(0.0, dragged) + eddies(at, @seconds) * @churn
}

// Two eddies give way to three and back, which mixes far better than either would alone.
fn eddies(at: Vec, seconds: F64) -> Vec {
  eddy_row(at, 2.0).mix(eddy_row(at, 3.0), 0.5 + 0.5 * (seconds * 2.5).sin()) * 22.0
}

fn eddy_row(at: Vec, count: F64) -> Vec {
  (across, up) = (at.x * count * pi / width, at.y * pi / depth)
  vec2(across.sin() * up.cos(), -across.cos() * up.sin() * count * depth / width)
}

// How hard the oil's surface pushes down on a bead that nears it.
pub fn surface_tension(height: F64) -> F64 { 250.0 * max(height - depth + 1.8, 0.0).powi(3) }

// A small random kick, which keeps loose beads trembling and stops a column from balancing forever.
pub fn jostle(seed: Int) -> Vec {
  vec2(F64(shading.random(2 * seed)), F64(shading.random(2 * seed + 1))) - 0.5
}
