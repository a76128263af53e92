// The platform, with a bell jar to keep its cup dry, and the rope that hoists it.
import graphics { RenderPass }
import shading { Vec2, abs, modulo, noise, rgb, saturate, sin, smoothstep, vec2 }
import ../game/cups { Cup }
import ./china
import ./paint { Brush, block, brass, bump, circle, lamplight, paint_area, polished, steel }

// These are measured from the middle of the platform's underside.
pub const jar_radius: F32 = 11
pub const jar_floor: F32 = 2.6
pub const cup_foot = vec2(0, 3.8)
const jar_top: F32 = 19.5

// The distance from the jar's glass, which is negative inside.
pub fn jar(at: Vec2) -> F32 {
  block(at, vec2(-jar_radius, -10), vec2(jar_radius, jar_top), 9)
}

// `slack` goes from 0 to 1 when the hoist lets go.
pub data Platform { height: F32, slack: F32, seconds: F32 }

pub fn Platform.origin(self) -> Vec2 { vec2(28, @height) }

pub fn Platform.draw_back(self, edit pass: RenderPass, cup: Cup) {
  paint_area(edit pass, @origin() + vec2(-12, 0), @origin() + vec2(12, jar_top), (edit brush) => {
    brush.at -= @origin()
    brush.fill(max(jar(brush.at), 1 - brush.at.y), rgb(0.03, 0.02, 0.03), opacity: 0.45)
    brush.at -= cup_foot
    china.paint_saucer(edit brush, cup)
  })
}

pub fn Platform.draw_cup(self, edit pass: RenderPass, cup: Cup) {
  paint_area(edit pass, @origin() + vec2(-12, 0), @origin() + vec2(12, jar_top), (edit brush) => {
    brush.at -= @origin() + cup_foot
    china.paint_cup(edit brush, cup, true)
    @paint_steam(edit brush)
  })
}

fn Platform.paint_steam(self, edit brush: Brush) {
  rise = brush.at.y - china.rim_height
  across = brush.at.x + sin(rise * 0.9 - @seconds * 1.7) * rise * 0.2
  wisps = smoothstep(0.35, 0.9, noise(vec2(across * 0.9, rise * 0.22 - @seconds * 0.5)))
  brush.glow(
    lamplight * (0.3 * wisps * bump(across, 0, 3.2) * saturate(rise) * smoothstep(7, 1, rise))
  )
}

pub fn Platform.draw_front(self, edit pass: RenderPass) {
  paint_area(edit pass, @origin() + vec2(-4, jar_top), vec2(32, 300), (edit brush) => {
    brush.at -= @origin()
    @paint_rope(edit brush)
  })

  paint_area(
    edit pass,
    @origin() + vec2(-29, -1),
    @origin() + vec2(29, jar_top + 4),
    (edit brush) => {
      brush.at -= @origin()
      paint_jar(edit brush)
      paint_sieve(edit brush)
    },
  )
}

fn Platform.paint_rope(self, edit brush: Brush) {
  along = brush.at.y - jar_top - 2.6
  across = brush.at.x - @slack * sin(along * 0.33 + @seconds * 2.5) * 1.3 * smoothstep(0, 7, along)
  twist = 0.65 + 0.35 * sin((along + across * 1.5) * 7)
  brush.fill(max(abs(across) - 0.36, -along), rgb(0.55, 0.38, 0.19) * (twist * (0.8 - across)))
}

fn paint_jar(edit brush: Brush) {
  at = brush.at
  glass = jar(at)
  gleams = 0.4 * bump(glass, -1.2, 0.28) * smoothstep(-4, -8, at.x) * bump(at.y, 13.5, 4.5)
    + 0.1 * bump(glass, -0.9, 0.2) * smoothstep(4, 9, at.x)
  brush.fill(
    max(glass, 2 - at.y),
    rgb(0.8, 0.9, 1),
    opacity: 0.4 * bump(glass, 0, 0.2) + 0.05 * bump(glass, 0, 1.6) + gleams,
  )
  ring = circle(at, vec2(0, jar_top + 1.7), 1.1)
  brush.fill(abs(ring) - 0.26, polished(brass, ring * 4))
  brush.fill(
    block(at, vec2(-1.7, jar_top - 0.2), vec2(1.7, jar_top + 0.7), 0.4),
    polished(brass, -at.x / 1.7),
  )
  brush.fill(block(at, vec2(-11.7, 1), vec2(11.7, jar_floor), 0.4), polished(brass, -at.x / 11.7))
}

// Its holes let the oil through, but not the beads.
fn paint_sieve(edit brush: Brush) {
  at = brush.at
  plate = block(at, vec2(-27.95, 0), vec2(27.95, 1.6), 0.2)
  brush.fill(plate, polished(steel * 1.5, at.y / 0.8 - 1))
  brush.fill(
    max(plate, block(vec2(modulo(at.x, 2), at.y), vec2(0.8, 0.3), vec2(1.2, 1.2), 0.2)),
    steel * 0.06,
  )
}
