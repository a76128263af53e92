// What's in sight, and what covers what, in windows of every size.
import shading { vec2 }
import test_tabs { BoundingBox, BrowserTab, css, wait }
import ../physics/oil
import ./helpers/controls {
  drop_steady, finished_row, play_into_bar, press_chart_at, replay_steady, set_bars, stir_for,
  wait_for_verdict,
}
import ./helpers/device { Spot, Tool, is_within, open_page, saved_with }
import ./helpers/pixels { on_canvas }
import ./helpers/readings { bars_shown, is_replaying, moment_shown, stirred_words }

with test_tabs

fn is_in_window(box: BoundingBox, width: Int, height: Int) -> Bool {
  0.0 <= box.x <= F64(width) - box.width and 0.0 <= box.y <= F64(height) - box.height
}

fn is_inside(box: BoundingBox, frame: BoundingBox) -> Bool {
  is_within(Spot { x: box.x + 0.5, y: box.y + 0.5 }, frame)
    and is_within(Spot { x: box.x + box.width - 0.5, y: box.y + box.height - 0.5 }, frame)
}

fn bath_box(tab: BrowserTab) -> BoundingBox {
  (x, y) = on_canvas(tab, vec2(0, F32(oil.depth)))
  (right, bottom) = on_canvas(tab, vec2(F32(oil.width), 0))
  BoundingBox { x, y, width: right - x, height: bottom - y }
}

// Gives the window this size, with the panel at its top. The bath, the words over it and any
// replay's strip have to be whole, and to cover nothing.
fn expect_scene_in_sight(tab: BrowserTab, width: Int, height: Int) {
  tab.resize(width, height)
  tab.scroll_by(css("aside"), 0.0, -2000.0)
  size = "{width} by {height}"
  (bath, canvas) = (bath_box(tab), tab.bounding_box(css("canvas")))
  expect (size, bath.width >= 100.0) == (size, true)
  expect is_inside(bath, canvas) and is_in_window(canvas, width, height)
  expect not tab.bounding_boxes(css("aside, .replay")).any(other => other.overlaps(canvas))
  expect not tab.overflows_horizontally(css("html, aside, .actions button"))

  words = css(".charge, .activity, .verdict, .legend span")
  (boxes, others) = (tab.bounding_boxes(words), tab.bounding_boxes(css("figure, .tries")) + [bath])
  expect ["loose", "magnetized", "bearing weight"].all(word => tab.is_visible(word))
  expect boxes.size >= 5 and not tab.overflows_horizontally(words)
  for box in boxes {
    is_whole = is_inside(box, canvas) and is_in_window(box, width, height)
    is_clear = (boxes + others).count(other => other.overlaps(box)) == 1
    expect (size, box, is_whole and is_clear) == (size, box, true)
  }

  if tab.count(css(".replay")) == 0 { return }
  strip = tab.bounding_box(css(".replay"))
  parts = tab.bounding_boxes(css(".replay button, #readout div"))
  expect is_in_window(strip, width, height) and parts.all(part => is_inside(part, strip))
}

fn every_size(widths: [Int], heights: [Int]) -> List<(Int, Int)> {
  widths.flat_map(width => heights.map(height => (width, height)))
}

const common_sizes = every_size([1920, 1280, 1024, 844, 667, 390, 360], [1080, 800, 720, 568, 375])

// These are the least size, and those on each side of where the layout changes.
const edge_sizes = every_size([360, 559, 560, 703, 728, 1920], [320, 448, 527, 528])

// ## The panel

test "on a phone, the scene, the drawing and the button are all in sight" {
  tab = open_page(390, 800, has_gpu: false)
  (canvas, drawing) = (tab.bounding_box(css("canvas")), tab.bounding_box(css("#drawing")))
  button = tab.bounding_box("Drop the cup")
  expect canvas.width == 390.0 and not canvas.overlaps(drawing)
  expect button.y + button.height < 800.0 and not tab.overflows_horizontally(css("html"))
  expect tab.is_visible("bearing weight")
}

test "at 1280 by 720, both charts, the drop button and the newest row are in sight with the best" {
  set_time_limit(30m)
  tab = open_page(1280, 720)
  tab.store(:local, "records", saved_with(List.filled(36, 6)))
  for count in 1..=4 {
    drop_steady(tab, 20)
    play_into_bar(tab, 2)
    stir_for(tab, 100ms)
    expect finished_row(tab).contains("stirred")
    tab.scroll_by(css("aside"), 0.0, -2000.0)
    boxes =
      tab.bounding_boxes(css("#best, figure, .actions, tr:has([aria-label$='drawing {count}'])"))
    expect boxes.size == 5 and boxes.all(box => is_in_window(box, 1280, 720))
  }
}

test "the button for undropped drawings says so, and takes no line of its own" {
  tab = open_page(has_gpu: false)
  set_bars(tab, 1, 36, 3)
  tab.click("Watch")
  expect tab.texts(css(".actions button")) == ["Drop the cup", "Take over", "Undropped", ""]
  for (width, height) in [(1280, 720), (1024, 720), (360, 800)] {
    tab.resize(width, height)
    boxes = tab.bounding_boxes(css(".actions button"))
    expect boxes.all(box => box.y == boxes[0].y and box.x + box.width <= F64(width))
  }
}

// ## The scene, its words and its key

test "the key to the colors stays in sight, however many tries are listed" {
  set_time_limit(30m)
  tab = open_page()
  for (width, height) in common_sizes { expect_scene_in_sight(tab, width, height) }
  for count in 1..=8 {
    drop_steady(tab, 20)
    wait_for_verdict(tab)
    expect tab.is_visible("Bring back drawing {count}")
    expect_scene_in_sight(tab, 1280, 720)
  }

  for (width, height) in common_sizes { expect_scene_in_sight(tab, width, height) }
}

test "in a small, wide window the bath, the battery, the tour's line and the key are all whole" {
  set_time_limit(30m)
  (width, height) = each((412, 380), (393, 360), (360, 320), (568, 320))
  tab = open_page(width, height)
  wait(200ms)
  expect tab.is_visible("Playing by itself. Draw to take over.")
  expect_scene_in_sight(tab, width, height)
}

// A touch screen has larger text and buttons.
test "the bath and the words over it are in sight in any window, whatever is going on" {
  set_time_limit(30m)
  tab = open_page(360, 320, tool: each(Tool.mouse, Tool.finger))
  set_bars(tab, 1, 36, 3)
  tab.click("Watch")
  for (width, height) in edge_sizes { expect_scene_in_sight(tab, width, height) }

  tab.resize(360, 320)
  drop_steady(tab, 20)
  play_into_bar(tab, 2)
  stir_for(tab, 100ms)
  wait_for_verdict(tab)
  expect tab.texts(css(".verdict p")) == [stirred_words]
  for (width, height) in edge_sizes { expect_scene_in_sight(tab, width, height) }

  tab.resize(360, 320)
  tab.click("Replay try 1")
  tab.press("end")
  expect tab.count(css(".activity, .verdict")) == 2
  for (width, height) in edge_sizes { expect_scene_in_sight(tab, width, height) }
}

// ## A replay's strip

test "a replay's controls and readout are in sight in any window, and cover nothing" {
  set_time_limit(30m)
  tab = open_page(1280, 720)
  tab.store(:local, "records", saved_with(List.filled(36, 6)))
  set_bars(tab, 1, 36, 3)
  tab.click("Best: 2,160")
  replay_steady(tab, 20, "Shattered, 2.66×, 2,640")
  tab.click("Go to the peak")
  tab.scroll_by(css("aside"), 0.0, -2000.0)
  boxes = tab.bounding_boxes(css("figure, .actions, #undropped, tr:has([aria-current=true])"))
  expect boxes.size == 5 and boxes.all(box => is_in_window(box, 1280, 720))

  // The charts are inside the panel, which cuts them off where they scroll out of it.
  for (width, height) in [
    (1280, 720), (1920, 1080), (844, 375), (667, 375), (390, 800), (360, 568),
  ] {
    expect_scene_in_sight(tab, width, height)
    others = tab.bounding_boxes(css("canvas, aside"))
    parts = tab.bounding_boxes(css(".replay button, #readout div"))
    expect parts.size == 12 and parts.all(box => is_in_window(box, width, height))
    expect not parts.any(box => others.any(other => other.overlaps(box)))
    expect not tab.bounding_box(css(".verdict")).overlaps(bath_box(tab))
    (table, buttons) = (tab.bounding_box(css(".tries")), tab.bounding_box(css(".row-buttons")))
    expect buttons.x + buttons.width <= table.x + table.width
  }
}

test "in the smallest window a try can be drawn, dropped and replayed" {
  set_time_limit(30m)
  tab = open_page(360, 320)
  replay_steady(tab, 20, "Shattered, 2.66×, 2,640")
  expect_scene_in_sight(tab, 360, 320)
  for label in ["Pause", "Quarter speed", "Full speed", "Go to the peak", "One tick back"] {
    tab.click(label)
  }

  expect moment_shown(tab) == 131
  press_chart_at(tab, 60.0)
  tab.click("One tick forward")
  set_bars(tab, 1, 36, 5)
  expect moment_shown(tab) == 61 and bars_shown(tab) == List.filled(36, 5)
  tab.click("Close")
  expect not is_replaying(tab)
}
