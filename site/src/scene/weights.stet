// The brass weights that make one cup's platform heavier than another's.
import gpu
import graphics { RenderPass }
import shading { Quad, Vec2, vec2 }
import ../game/cups { Cup, ballast_tick, bare_mass }
import ./paint { block, brass, brush_at, polished }

data Weight { foot: Vec2, radius: F32 }

fn pair(origin: Vec2, reach: F32, mass: F64) -> List<Weight> {
  if mass == 0.0 { return [] }
  [-reach, reach].map(x => Weight { foot: origin + vec2(x, 1.5), radius: F32(mass.sqrt() / 18.0) })
}

// How far the ballast has still to fall, this many ticks into a try. It's called off if the try
// ends before it lands.
pub fn ballast_fall(ticks: Size, has_ended: Bool) -> F32? {
  ticks_to_fall = max(ballast_tick - ticks, 0)
  if ticks_to_fall == 0 or not has_ended { F32(ticks_to_fall) * 0.9 } else { none }
}

pub fn draw(edit pass: RenderPass, cup: Cup, fall: F32?, origin: Vec2) {
  var weights = pair(origin, 15.5, cup.mass - bare_mass)
  if fall is some(height) {
    weights += pair(origin + vec2(0, height), 22.5, cup.ballast())
  }

  pass.draw_quads(
    gpu.Buffer.of(weights),
    :premultiplied,
    weight => Quad.square(weight.foot + vec2(0, 4), 5),
    (pixel, weight) => {
      var brush = brush_at(pixel)
      at = (brush.at - weight.foot) / weight.radius
      brush.pixel_size /= weight.radius
      brush.fill(block(at, vec2(-0.25, 1), vec2(0.25, 2.2), 0), polished(brass * 0.5, -at.x * 4))
      brush.fill(block(at, vec2(-0.55, 2), vec2(0.55, 2.5), 0.25), polished(brass, -at.x / 0.55))
      brush.fill(block(at, vec2(-1, 0), vec2(1, 1.7), 0.2), polished(brass * 0.8, -at.x))
      brush.color
    },
  )
}
