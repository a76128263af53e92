// Looking at the scene that the GPU draws.
import shading { Vec2, vec2 }
import test_tabs { BrowserTab, TestColor, css, wait }
import ../../game/playing { play }
import ../../physics/rig { center_of }
import ../../rules/plan { Plan }
import ../../scene/beads { Look }
import ../../scene/motes { Motes }
import ../../scene/scene

// Waits, and then draws the next frame. `frame` is how long that takes to come.
pub fn look_after(tab: BrowserTab, time: Duration, frame: Duration = 67ms) {
  wait(time)
  tab.set_gpu_drawing(true)
  wait(frame)
  tab.set_gpu_drawing(false)
}

// The canvas's pixel that shows a place in the world.
pub fn on_canvas(tab: BrowserTab, at: Vec2) -> (F64, F64) {
  box = tab.bounding_box(css("canvas"))
  size = vec2(F32(box.width), F32(box.height))
  camera = scene.camera_for(size)
  pixel = (at - camera.top_left) / camera.size * size
  (F64(pixel.x), F64(pixel.y))
}

// The color at a place in the world.
pub fn seen_at(tab: BrowserTab, x: F32, y: F32) -> TestColor {
  (left, top) = on_canvas(tab, vec2(x, y))
  tab.color_at(css("canvas"), left, top)
}

pub fn is_gold(color: TestColor) -> Bool { color.r > 140 and color.r > color.g > color.b }

pub fn is_blue(color: TestColor) -> Bool { color.b > 120 and color.b > color.r + 15 }

pub fn is_red(color: TestColor) -> Bool { color.r > 150 and color.r > 2 * color.g }

pub fn is_pale(color: TestColor) -> Bool { min(color.r, min(color.g, color.b)) > 150 }

pub fn is_tea(color: TestColor) -> Bool { color.r > 110 and color.r > color.b + 30 }

pub fn is_glass(color: TestColor) -> Bool { color.g > 110 and color.g > color.b > color.r }

// What the page should be showing. `centers` has each bead's place, by its id.
pub data Twin { looks: List<Look>, centers: List<Vec2>, motes: Motes }

// Runs a steady try on Canteen outside the page, as far as this moment.
pub fn twin_at(moment: Int, strength: Int) -> Twin {
  played = play(:tours_try, :canteen, Plan.steady(strength), until: moment)
  var specks = Motes()
  for bench in played.moments[1..] { specks.step(bench) }
  reached = played.bench().rig
  Twin {
    looks: beads.looks(reached),
    centers: reached.bath.beads.sorted_by(bead => bead.id).map(bead => center_of(bead).to_f32()),
    motes: specks,
  }
}
