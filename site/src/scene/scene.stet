// Draws the bench, from back to front.
import browser
import graphics { Frame }
import shading { Camera2d, Vec2, rgb, vec2 }
import ../game/bench { Bench }
import ./beads
import ./film

// The part of the world that a canvas of this size shows. A narrow one sees little but the bath.
pub fn camera_for(size: Vec2) -> Camera2d {
  seen = size * max(64 / max(size.x, 1), 80 / max(size.y, 1))
  Camera2d { top_left: vec2(28 - seen.x / 2, 27 + seen.y / 2), size: vec2(seen.x, -seen.y) }
}

pub fn draw(canvas: HTMLCanvasElement, bench: Bench) {
  var frame = Frame(canvas)
  camera = camera_for(vec2(F32(frame.width), F32(frame.height)))
  light = frame.render_to_texture(
    frame.width,
    frame.height,
    rgb(0, 0.02, 0.03).opaque(),
    (edit pass) => {
      pass.camera = camera
      beads.draw(edit pass, beads.looks(bench.rig))
    },
  )

  film.develop(frame, light)
}
