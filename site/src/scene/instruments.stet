// The battery on the left of the tank, and the gauge on its right that shows the force on the cup.
import graphics { RenderPass }
import shading { Vec2, abs, direction, modulo, rgb, saturate, sin, vec2 }
import ./paint {
  Brush, block, brass, bump, circle, copper, harm_red, magnet_blue, paint_area, polished, steel,
  stroke,
}
import ./room { table_height }

const cell_bottom: F32 = -5.5
const cell_height: F32 = 20

// The needle goes no further than this, however great the force.
const needle_stop = 3.1

// `charge` and `field` run from 0 to 1.
pub fn draw_battery(edit pass: RenderPass, charge: F32, field: F32, seconds: F32) {
  paint_area(edit pass, vec2(-16, table_height - 1), vec2(2, 20), (edit brush) => {
    paint_leads(edit brush, field, seconds)
    brush.at.x += 10.5
    paint_cell(edit brush, charge)
  })
}

fn paint_leads(edit brush: Brush, field: F32, seconds: F32) {
  at = brush.at
  lead = abs(abs(at.y + 5.4 - 1.5 * sin((at.x + 3.2) * 0.42)) - 0.55) - 0.24
  pulse = saturate(sin(at.x * 2.2 - seconds * 16)).powi(3)
  brush.fill(
    max(lead, abs(at.x + 3) - 4.2),
    copper * (0.2 - lead * 1.5) + magnet_blue * (5 * field * pulse),
  )
}

fn paint_cell(edit brush: Brush, charge: F32) {
  at = brush.at
  top = cell_bottom + cell_height
  glass = block(at, vec2(-3.3, cell_bottom - 1), vec2(3.3, top + 1), 0)
  brush.fill(glass, rgb(0.004, 0.01, 0.018), opacity: 0.9)

  plates = max(
    block(at, vec2(-2.5, cell_bottom), vec2(2.5, top), 0),
    abs(modulo(at.y - cell_bottom, 1) - 0.5) - 0.37,
  )
  brush.fill(plates, steel * 0.1)
  brush.fill(
    max(plates, at.y - cell_bottom - charge * cell_height),
    magnet_blue * (0.6 + 0.8 * bump(at.x, 0, 2)),
  )
  brush.fill(
    glass,
    rgb(0.8, 0.9, 1),
    opacity: 0.2 * bump(glass, 0, 0.2) + 0.14 * bump(at.x, -1.9, 0.35),
  )

  cap = polished(brass * 0.7, -at.x / 3.8)
  brush.fill(block(at, vec2(-1.2, top), vec2(1.2, top + 3.1), 0.4), polished(copper, -at.x / 1.2))
  brush.fill(block(at, vec2(-3.8, top + 0.2), vec2(3.8, top + 2), 0.5), cap)
  brush.fill(block(at, vec2(-3.8, table_height), vec2(3.8, cell_bottom - 0.2), 0.5), cap)
}

// The needle's angle clockwise from straight up, on a dial that goes to three times the cup's
// weight.
fn dial_angle(force: F32) -> F32 { (force.clamp(0, needle_stop) - 1.5) * 1.4 }

// The force that the needle points at.
pub fn reading(force: F64) -> F64 { force.clamp(0.0, needle_stop) }

// `force` and `limit` are multiples of the cup's weight.
pub fn draw_gauge(edit pass: RenderPass, force: F32, limit: F32) {
  center = vec2(66, 5)
  paint_area(edit pass, vec2(58, table_height - 1), vec2(74, 13), (edit brush) => {
    brush.at -= center
    at = brush.at
    foot = table_height - center.y
    brush.fill(block(at, vec2(-0.7, foot), vec2(0.7, 0), 0), polished(brass * 0.6, -at.x / 0.7))
    brush.fill(
      block(at, vec2(-3.8, foot), vec2(3.8, foot + 1.4), 0.6),
      polished(brass * 0.7, -at.x / 3.8),
    )
    brush.fill(at.length() - 6, polished(brass * 0.8, (at.length() - 5.5) * (at.y - at.x) * 0.3))
    paint_dial(edit brush, limit)

    tip = direction(1.5708 - dial_angle(force))
    brush.fill(stroke(at, tip * -1, tip * 4.5, 0.24 - 0.03 * at.dot(tip)), rgb(0.01, 0.01, 0.015))
    brush.fill(circle(at, Vec2.zero(), 0.6), polished(brass, at.y * 1.6))
  })
}

fn paint_dial(edit brush: Brush, limit: F32) {
  (reach, angle) = (brush.at.length(), brush.at.x.atan2(brush.at.y + 0.001))
  off_scale = (abs(angle) - dial_angle(3)) * reach - 0.1
  brush.fill(reach - 5.1, rgb(0.72, 0.63, 0.46) * (1 - 0.5 * bump(reach, 5.1, 0.5)))
  brush.fill(
    max(max(abs(reach - 3.9) - 0.8, off_scale), (dial_angle(limit) - angle) * reach),
    harm_red,
  )

  large = max(abs(modulo(angle, 1.4) - 0.7) * reach - 0.11, abs(reach - 3.9) - 0.8)
  small = max(abs(modulo(angle, 0.28) - 0.14) * reach - 0.05, abs(reach - 4.35) - 0.35)
  brush.fill(max(min(large, small), off_scale), rgb(0.03, 0.02, 0.02))
}
