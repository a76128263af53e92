// Using the page as a player would. Bars are numbered from 1, as a player would count them.
import shading { vec2 }
import test_tabs { BrowserTab, css, wait }
import ./device { Spot }
import ./pixels { on_canvas }
import ./readings { lines_shown, number_in, playhead }

// ## Drawing

// Where a bar has this strength, in the units of the chart's SVG.
pub fn point_of_bar(bar: Int, strength: Int) -> (F64, F64) {
  (F64(25 + bar * 10), F64(138 - strength * 6))
}

// Where a bar has this strength in the window, as the chart lies now.
pub fn spot_of_bar(tab: BrowserTab, bar: Int, strength: Int) -> Spot {
  box = tab.bounding_box(css("#drawing"))
  (x, y) = point_of_bar(bar, strength)
  scale = box.width / 400.0
  Spot { x: box.x + x * scale, y: box.y + y * scale }
}

// Drags the mouse through these bars and strengths.
pub fn draw_through(tab: BrowserTab, marks: [(Int, Int)]) {
  for k, (bar, strength) in marks {
    (x, y) = point_of_bar(bar, strength)
    tab.point_at(css("#drawing"), x, y)
    if k == 0 { tab.pointer_down() }
  }

  tab.pointer_up()
}

pub fn set_bars(tab: BrowserTab, first: Int, last: Int, strength: Int) {
  draw_through(tab, [(first, strength), (last, strength)])
}

pub const undropped = "Bring back an undropped drawing"

// Undropped comes where Watch was, and a press there any sooner would be half of a double click.
pub const between_presses = 510ms

// ## Tries

pub fn choose_cup(tab: BrowserTab, title: Str) { tab.click(css("[role=tab] span", text: title)) }

pub fn drop_steady(tab: BrowserTab, strength: Int) {
  set_bars(tab, 1, 36, strength)
  tab.click("Drop the cup")
}

// Stops near the middle of the bar.
pub fn play_into_bar(tab: BrowserTab, bar: Int) {
  while playhead(tab) < bar * 10 - 7 { wait(66ms) }
  expect playhead(tab) < bar * 10
  expect number_in(tab, ".bar.playing", "x") == 21 + bar * 10
}

pub fn wait_for_verdict(tab: BrowserTab) {
  while tab.count(css(".verdict")) == 0 { wait(200ms) }
}

// Runs the try to its verdict, and reads its row.
pub fn finished_row(tab: BrowserTab) -> Text {
  wait_for_verdict(tab)
  tab.texts(css(".tries td"))[1..4].join(", ")
}

// Runs the try to its verdict, and reads the lines that it leaves.
pub fn finished_lines(tab: BrowserTab) -> List<Text?> {
  wait_for_verdict(tab)
  lines_shown(tab)
}

// ## Replays

// Drops a steady drawing as the first try, and replays it.
pub fn replay_steady(tab: BrowserTab, strength: Int, row: Str) {
  drop_steady(tab, strength)
  expect finished_row(tab) == row
  tab.click("Replay try 1")
}

pub fn press_chart_at(tab: BrowserTab, moment: F64) {
  tab.point_at(css("#force"), 30.0 + moment, 80.0)
  tab.pointer_down()
  tab.pointer_up()
}

// ## The rod

// Moves the mouse to a place in the world.
pub fn point_in_scene(tab: BrowserTab, x: F32, y: F32) {
  (left, top) = on_canvas(tab, vec2(x, y))
  tab.point_at(css("canvas"), left, top)
}

// Holds the rod in the middle of the bath.
pub fn stir_for(tab: BrowserTab, time: Duration) {
  point_in_scene(tab, 28, 16)
  tab.pointer_down()
  wait(time)
  tab.pointer_up()
}
