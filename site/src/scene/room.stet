// The parlor behind the bath: papered wall, wainscot and table, under one lamp.
import graphics { RenderPass }
import shading { Rgb, Vec2, abs, cos, modulo, noise, rgb, sin, smoothstep, vec2 }
import ./paint { Brush, block, brush_at, bump, circle, lamplight }

pub const table_height: F32 = -8.5

// `field` is the magnet's strength, from 0 to 1.
pub fn draw(edit pass: RenderPass, field: F32) {
  pass.fill(pixel => {
    var brush = brush_at(pixel)
    wallpaper(edit brush)
    wainscot(edit brush)
    tabletop(edit brush)
    brush.color.rgb() * light_at(brush.at, field)
  })
}

fn light_at(at: Vec2, field: F32) -> Rgb {
  pool = bump(((at - vec2(22, 48)) * vec2(1, 0.85)).length(), 0, 42)
  shadow = smoothstep(4, -2, block(at, vec2(-2, -9.5), vec2(61, 30), 2))
  (rgb(0.26, 0.26, 0.4) + lamplight * (1.7 * pool)) * (1 - 0.65 * shadow)
    + rgb(0.1, 0.35, 1) * (field * 2 * bump(block(at, vec2(0, -6), vec2(56, 0), 2), 0, 9))
}

// An ogee trellis, with a sprig of tea leaves in each opening.
fn wallpaper(edit brush: Brush) {
  at = brush.at
  ink = rgb(0.085, 0.034, 0.036)
  brush.fill(-1, rgb(0.054, 0.017, 0.028) * (0.93 + 0.14 * noise(at * vec2(4, 0.6))))
  across = abs(modulo(at.x - 28 + 6, 12) - 6)
  brush.fill(abs(across - 3 - 2.6 * cos(at.y * 0.349066)) - 0.11, ink)
  upright = sprig(vec2(across, modulo(at.y + 9, 18) - 9))
  brush.fill(min(upright, sprig(vec2(6 - across, modulo(at.y, 18) - 9))), ink)
}

fn sprig(at: Vec2) -> F32 {
  stem = paint.stroke(at, vec2(0, -3.4), vec2(0, 0), 0.07)
  min(stem, min(leaf(at - vec2(0, 1.5)), leaf((at - vec2(1.5, -0.6)).rotate(vec2(0.64, 0.77)))))
}

fn leaf(at: Vec2) -> F32 { circle(at.abs(), vec2(-2.1, 0), 2.7) }

fn wainscot(edit brush: Brush) {
  at = brush.at
  wood = rgb(0.06, 0.026, 0.016) * (0.75 + 0.5 * noise(at * vec2(1.6, 0.08)))
  brush.fill(at.y - 13, wood)
  panel = block(vec2(modulo(at.x - 28, 18), at.y), vec2(2, -12), vec2(16, 9.5), 0.2)
  brush.fill(panel, wood * (0.4 + 0.4 * smoothstep(0, -1, panel)))
  brush.fill(abs(at.y - 13) - 0.9, wood * (1.3 + 0.8 * sin((at.y - 13) * 2.6)))
}

fn tabletop(edit brush: Brush) {
  at = brush.at
  grain = noise(vec2(at.x * 0.05, at.y * 2.6 + noise(at * 0.07) * 4))
  wood = rgb(0.3, 0.12, 0.04) * (0.7 + 0.5 * grain)
  front = table_height - 2.2
  brush.fill(
    at.y - table_height - 3,
    wood * (0.7 + 0.9 * smoothstep(table_height + 3, front, at.y)),
  )
  brush.fill(at.y - front, wood * (0.4 + 1.6 * bump(at.y, front, 0.3)))
  brush.fill(at.y - front + 3.5, wood * 0.08)
}
