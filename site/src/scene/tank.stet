// The glass tank, its oil, and the magnet that it stands on.
import graphics { RenderPass }
import shading { abs, fract, modulo, noise, rgb, sin, smoothstep, vec2, white }
import ../physics/oil
import ../physics/rod
import ../physics/solver
import ./paint {
  Brush, block, brass, bump, circle, copper, harm_red, lamplight, magnet_blue, mirrored, paint_area,
  polished, steel,
}
import ./room { table_height }

const width = F32(oil.width)
const stop_height = F32(solver.stop_height)
const rim: F32 = 36

// `field` is the magnet's strength from 0 to 1, and `slosh` is how high the waves are.
pub data Tank { seconds: F32 = 0, field: F32 = 0, slosh: F32 = 0 }

fn Tank.surface(self, x: F32) -> F32 {
  swell = sin(x * 0.34) * sin(@seconds * 4.1) + 0.6 * sin(x * 0.71 + 1) * sin(@seconds * 5.7)
  F32(oil.depth) + 0.3 + swell * (0.05 + @slosh)
}

pub fn Tank.draw_back(self, edit pass: RenderPass) {
  paint_area(edit pass, vec2(-6, table_height - 1), vec2(width + 6, rim + 1), (edit brush) => {
    @paint_oil(edit brush)
    @paint_magnet(edit brush)
  })
}

fn Tank.paint_oil(self, edit brush: Brush) {
  at = brush.at
  inside = block(at, vec2(-0.2, -1), vec2(width + 0.2, rim), 0)
  brush.fill(inside, rgb(0.2, 0.3, 0.32), opacity: 0.1)

  murk = noise(at * 0.09 + vec2(@seconds * 0.06, 0))
  backlight = bump(at.x, 24, 30) * smoothstep(-14, 36, at.y) * (0.7 + 0.6 * murk)
  pulses = 0.6 + 0.4 * sin(at.y * 0.5 - @seconds * 7 + noise(vec2(at.x * 0.5, 0)) * 9)
  lines = bump(modulo(at.x, 2), 1, 0.13) * pulses
  shimmer = @field * (0.07 * lines + 0.16 * bump(at.y, 0, 7))
  color = rgb(0.001, 0.005, 0.01) + rgb(0.002, 0.027, 0.034) * backlight + magnet_blue * shimmer
  brush.fill(max(inside, at.y - @surface(at.x)), color, opacity: 0.97)

  // A dashed line joins the stops, to show how low the platform may go.
  dashes = max(abs(at.y - stop_height) - 0.07, abs(modulo(at.x, 1.4) - 0.7) - 0.4)
  brush.fill(max(inside, dashes), harm_red, opacity: 0.55)
}

fn Tank.paint_magnet(self, edit brush: Brush) {
  at = brush.at
  side = mirrored(at)

  // Five coils of wire stand between two steel plates.
  across = (modulo(at.x, 11.2) - 5.6) / 4.5
  turn = abs(fract(at.y * 1.8) - 0.5) * 2
  wire = polished(copper, -across) * (1 - 0.75 * turn * turn) + magnet_blue * (
    @field * 2.5 * turn.powi(8) * (1 + 0.4 * sin(at.x * 0.9 + at.y * 3 - @seconds * 9))
  )
  brush.fill(
    block(at, vec2(0, -8), vec2(width, -1), 0),
    steel * 0.03 + magnet_blue * (@field * 0.25),
  )
  brush.fill(
    max(block(at, vec2(0, -8), vec2(width, -1), 0), (abs(across) - 1) * 4.5 + turn * turn * 0.2),
    wire,
  )

  brush.fill(
    block(side, vec2(-4, table_height), vec2(40, -6.8), 0.4),
    polished(steel * 0.4, at.y + 7.7) * 0.5,
  )
  brush.fill(block(side, vec2(-3, -1.9), vec2(40, 0), 0.3), polished(steel * 0.6, at.y + 1) * 0.6)
  rivet = circle(vec2(modulo(side.x + 2.8, 5.6), at.y), vec2(2.8, -1.1), 0.3)
  brush.fill(max(rivet, -2 - side.x), polished(brass, (at.y + 1.1) * 3))
}

// What's in front of the beads and the platform.
pub fn Tank.draw_front(self, edit pass: RenderPass, platform: F32) {
  paint_area(edit pass, vec2(-3, 0), vec2(width + 3, rim + 2), (edit brush) => {
    at = brush.at
    (outside, above) = (-mirrored(at).x, at.y - @surface(at.x))
    brush.fill(
      max(max(outside, above), platform + 1.5 - at.y),
      rgb(0.005, 0.09, 0.1),
      opacity: 0.25,
    )
    brush.fill(max(outside, above), rgb(0.1, 0.5, 0.46), opacity: 0.25 * bump(above, 0, 0.8))
    brush.fill(max(outside, abs(above) - 0.06), rgb(0.5, 0.85, 0.75), opacity: 0.8)

    slant = at.x - at.y * 0.35
    sheen = bump(slant, -2, 2.2) + 0.6 * bump(slant, 3, 0.6) + 0.4 * bump(slant, 39, 3)
    brush.fill(max(outside, at.y - rim), lamplight, opacity: 0.025 * sheen * at.y / rim)
    brush.fill(max(outside, abs(at.y - rim) - 0.06), white, opacity: 0.25)
    paint_frame(edit brush)
  })
}

fn paint_frame(edit brush: Brush) {
  side = mirrored(brush.at)
  brush.fill(block(side, vec2(-1, stop_height - 1.6), vec2(0.7, stop_height), 0.25), harm_red)
  brush.fill(
    block(side, vec2(-1.5, -1), vec2(0, rim + 0.2), 0.1),
    polished(brass * 0.7, -(side.x + 0.75) / 0.75),
  )
  brush.fill(
    block(side, vec2(-2, rim - 0.3), vec2(0, rim + 0.7), 0.35),
    polished(brass, (side.y - rim - 0.2) * 2),
  )
  brush.fill(
    block(side, vec2(-2.2, -1), vec2(0, 1.2), 0.35),
    polished(brass * 0.7, (side.y - 0.6) * 1.6),
  )
}

pub fn draw_rod(edit pass: RenderPass, center: shading.Vec2) {
  paint_area(edit pass, center - 3, center + 3, (edit brush) => {
    edge = circle(brush.at, center, F32(rod.radius))
    brush.fill(edge, rgb(0.5, 1, 0.8), opacity: 0.2 + 0.7 * bump(edge, 0, 0.35))
    brush.fill(circle(brush.at, center + vec2(-0.7, 0.8), 0.35), white)
  })
}
