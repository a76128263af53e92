// The shelves on the wall. A cup stands there in the dark until it has been caught.
import gpu
import graphics { RenderPass }
import shading { Quad, Vec2, abs, rgb, vec2 }
import ../game/cups { Cup }
import ../game/records { Records }
import ./china
import ./paint { Brush, block, brass, brush_at, bump, circle, lamplight, polished }

const scale: F32 = 0.6

data Shelf { at: Vec2, cup: Cup, is_won: Bool }

pub fn draw(edit pass: RenderPass, records: Records) {
  shelves = Cup.all.map(cup => {
    at = vec2(-9.5 + 75 * F32(Int(cup) / 3), 52 - 12.5 * F32(Int(cup) % 3))
    Shelf { at, cup, is_won: records.stars(cup) > 0 }
  })

  pass.draw_quads(
    gpu.Buffer.of(shelves),
    :premultiplied,
    shelf => Quad.square(shelf.at + vec2(0, 3), 9),
    (pixel, shelf) => {
      var brush = brush_at(pixel)
      brush.at -= shelf.at
      shelf.paint(edit brush)
      brush.color
    },
  )
}

fn Shelf.paint(self, edit brush: Brush) {
  at = brush.at
  if @is_won {
    brush.glow(lamplight * (0.07 * bump((at - vec2(0, 3)).length(), 0, 4)))
  }

  bracket = abs(circle(vec2(abs(at.x), at.y), vec2(3.3, -1.7), 0.9)) - 0.14
  brush.fill(bracket, brass * 0.3)
  brush.fill(
    block(at, vec2(-5.8, -0.9), vec2(5.8, 0), 0.3),
    polished(rgb(0.2, 0.08, 0.03), at.y * 2.2 + 1) * 0.6,
  )

  var small = Brush { at: at / scale, pixel_size: brush.pixel_size / scale }
  china.paint_cup(edit small, @cup, false)
  light = if @is_won { rgb(0.8, 0.8, 0.8) } else { rgb(0.045, 0.024, 0.036) }
  shown = (small.color.rgb() * light).with_alpha(small.color.a)
  brush.color = shown + brush.color * (1 - shown.a)
}
