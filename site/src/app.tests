import json
import random
import shading { Vec2, vec2 }
import test_tabs { BoundingBox, BrowserTab, TestColor, css, open_blank_tab, open_tab, role, wait }
import ./physics/oil

with test_tabs

// The time limits are long because tests that draw in software slow each other down a great deal.

// Drawing in software is slow, so it's only switched on for the frames that a test looks at.
// There are four ticks to a frame, and looking takes one frame.
fn open_world(has_touch_screen: Bool = false) -> BrowserTab {
  tab = open_blank_tab()
  if has_touch_screen { tab.add_touch_screen() }
  tab.add_gpu()
  tab.resize(1100, 600)
  tab.set_gpu_drawing(false)
  tab.set_frame_rate(15)
  tab.visit("/")
  tab
}

fn look_after(tab: BrowserTab, time: Duration) {
  wait(time)
  tab.set_gpu_drawing(true)
  wait(67ms)
  tab.set_gpu_drawing(false)
}

fn on_canvas(tab: BrowserTab, at: Vec2) -> (F64, F64) {
  box = tab.bounding_box(css("canvas"))
  size = vec2(F32(box.width), F32(box.height))
  camera = scene.camera_for(size)
  pixel = (at - camera.top_left) / camera.size * size
  (F64(pixel.x), F64(pixel.y))
}

// The color at a place in the world.
fn seen_at(tab: BrowserTab, x: F32, y: F32) -> TestColor {
  (left, top) = on_canvas(tab, vec2(x, y))
  tab.color_at(css("canvas"), left, top)
}

fn is_pale(color: TestColor) -> Bool { min(color.r, min(color.g, color.b)) > 150 }

// ## The panel

// Drags the pointer through these slots and strengths.
fn draw_through(tab: BrowserTab, marks: [(Int, Int)]) {
  for k, (slot, strength) in marks {
    tab.point_at(css("#drawing"), F64(35 + slot * 10), F64(138 - strength * 6))
    if k == 0 { tab.pointer_down() }
  }

  tab.pointer_up()
}

fn wait_for_verdict(tab: BrowserTab) {
  while tab.count(css(".verdict")) == 0 { wait(200ms) }
}

fn is_tea(color: TestColor) -> Bool { color.r > 110 and color.r > color.b + 30 }

fn choose_cup(tab: BrowserTab, title: Str) { tab.click(css("[role=tab] span", text: title)) }

test "keys work the buttons, and a try plays out with the sound on" {
  set_time_limit(30m)
  tab = open_world()
  tab.press("s")
  expect tab.attribute("Sound", "aria-pressed") == "true"
  draw_through(tab, [(0, 20), (35, 20)])
  tab.press("d")
  wait(4s)
  expect tab.texts(css(".verdict h2")) == ["Shattered"]
  look_after(tab, 2s)
  expect is_tea(seen_at(tab, 28, 17.2)) and not is_pale(seen_at(tab, 27, 24.6))
  tab.click("Sound")
  expect tab.attribute("Sound", "aria-pressed") == "false"
  tab.press("w")
  expect tab.is_visible("Take over")
}

test "on a phone, the scene, the drawing and the button are all in sight" {
  tab = open_tab("/")
  tab.resize(390, 800)
  (canvas, drawing) = (tab.bounding_box(css("canvas")), tab.bounding_box(css("#drawing")))
  button = tab.bounding_box("Drop the cup")
  expect canvas.width == 390.0 and not canvas.overlaps(drawing)
  expect button.y + button.height < 800.0 and not tab.overflows_horizontally(css("html"))
  expect tab.is_visible("bearing weight")
}

// ## Drawing during a try
// Bars are numbered from 1 here, as a player would count them.

fn set_bars(tab: BrowserTab, first: Int, last: Int, strength: Int) {
  draw_through(tab, [(first - 1, strength), (last - 1, strength)])
}

fn number_in(tab: BrowserTab, selector: Str, name: Str) -> Int {
  tab.attribute(css(selector), name)?.to_int() else panic("{selector} has no {name}")
}

fn bars_shown(tab: BrowserTab) -> List<Int> {
  List.filled_by(36, slot => number_in(tab, ".bar[x='{31 + slot * 10}']", "height") / 6)
}

fn playhead(tab: BrowserTab) -> Int { number_in(tab, "#drawing .playhead", "x1") - 30 }

// Stops near the middle of the bar.
fn play_into_bar(tab: BrowserTab, bar: Int) {
  while playhead(tab) < bar * 10 - 7 { wait(66ms) }
  expect playhead(tab) < bar * 10
  expect number_in(tab, ".bar.playing", "x") == 21 + bar * 10
}

fn drop_steady(tab: BrowserTab, strength: Int) {
  set_bars(tab, 1, 36, strength)
  tab.click("Drop the cup")
}

// Runs the try to its verdict, and reads its row.
fn finished_row(tab: BrowserTab) -> Text {
  wait_for_verdict(tab)
  tab.texts(css(".tries td"))[1..4].join(", ")
}

// ## Each cup's best drawing

fn best_shown(tab: BrowserTab) -> List<Text> { tab.texts(css("#best")) }

// Saved text in which Canteen has been caught for 2,160 with these bars, and Celadon with a
// steady 4.
fn saved_with(bars: [Int]) -> Text {
  json.fill(
    `{"least_spent":{"canteen":2160,"celadon":1440},"drawings":{"canteen":?,"celadon":?}}`,
    bars.list(),
    List.filled(36, 4),
  )
}

test "at 1280 by 720, both charts, the drop button and the newest row are in sight with the best" {
  set_time_limit(30m)
  tab = open_world()
  tab.resize(1280, 720)
  tab.store(:local, "records", saved_with(List.filled(36, 6)))
  for count in 1..=4 {
    drop_steady(tab, 20)
    play_into_bar(tab, 2)
    stir_for(tab, 100ms)
    expect finished_row(tab).contains("stirred")
    tab.scroll_by(css("aside"), 0.0, -2000.0)
    boxes =
      tab.bounding_boxes(css("#best, figure, .actions, tr:has([aria-label$='drawing {count}'])"))
    expect boxes.size == 5 and boxes.all(box => is_in_window(box, 1280, 720))
  }
}

// ## Stirred tries

const stirred_words =
  "You stirred the bath, so this try doesn't count. Drop again to test the drawing."

// Holds the rod in the middle of the bath.
fn stir_for(tab: BrowserTab, time: Duration) {
  (left, top) = on_canvas(tab, vec2(28, 16))
  tab.point_at(css("canvas"), left, top)
  tab.pointer_down()
  wait(time)
  tab.pointer_up()
}

// ## Seeing a row's trace again

fn marked_rows(tab: BrowserTab) -> List<Text> {
  tab.texts(css(".tries tr:has([aria-current=true]) td:first-child"))
}

// ## The key to the colors

fn is_in_window(box: BoundingBox, width: Int, height: Int) -> Bool {
  0.0 <= box.x <= F64(width) - box.width and 0.0 <= box.y <= F64(height) - box.height
}

fn bath_box(tab: BrowserTab) -> BoundingBox {
  (x, y) = on_canvas(tab, vec2(0, F32(oil.depth)))
  (right, bottom) = on_canvas(tab, vec2(F32(oil.width), 0))
  BoundingBox { x, y, width: right - x, height: bottom - y }
}

fn expect_key_in_sight(tab: BrowserTab, width: Int, height: Int) {
  tab.resize(width, height)
  tab.scroll_by(css("aside"), 0.0, -2000.0)
  others = tab.bounding_boxes(css("figure, .tries, .charge, .activity, .verdict")) + [bath_box(tab)]
  for word in ["loose", "magnetized", "bearing weight"] {
    box = tab.bounding_box(css("span", text: word))
    expect tab.is_visible(word) and is_in_window(box, width, height)
    expect not others.any(other => other.overlaps(box))
  }
}

fn expect_key_in_sight_in_any_window(tab: BrowserTab) {
  for width in [1920, 1280, 1024, 844, 667, 390, 360] {
    for height in [1080, 800, 720, 568, 375] { expect_key_in_sight(tab, width, height) }
  }
}

test "the key to the colors stays in sight, however many tries are listed" {
  set_time_limit(30m)
  tab = open_world()
  expect_key_in_sight_in_any_window(tab)
  for count in 1..=8 {
    drop_steady(tab, 20)
    wait_for_verdict(tab)
    expect tab.is_visible("Bring back drawing {count}")
    expect_key_in_sight(tab, 1280, 720)
  }

  expect_key_in_sight_in_any_window(tab)
}

// ## With only a keyboard

// The arrow keys reach the cups that aren't chosen.
test "Tab reaches everything that can be clicked or dragged in" {
  tab = open_tab("/")
  controls = "canvas, svg[role=slider], button:not([aria-selected=false])"
  var reached = Set<Text>()
  for _ in 0..=tab.count(css(controls)) {
    tab.press("tab")
    if tab.count(css(":is({controls}):focus")) == 1 { reached.add(tab.name_of(css(":focus"))) }
  }

  expect reached.size == tab.count(css(controls)) >= 6
}

test "holding W down takes over just once" {
  tab = open_tab("/")
  tab.key_down("w")
  tab.key_repeat("w")
  expect tab.is_visible("Watch")
}

test "a shortcut's repeats change nothing on the page" {
  set_time_limit(30m)
  tab = open_world()
  for key in ["d", "s", "w"] {
    tab.key_down(key)
    play_into_bar(tab, 2)
    before = tab.screen()
    tab.key_repeat(key)
    expect tab.screen() == before
    tab.key_up(key)
  }
}

// ## Drawings that haven't been dropped

const undropped = "Bring back an undropped drawing"

test "the button for undropped drawings says so, and takes no line of its own" {
  tab = open_tab("/")
  set_bars(tab, 1, 36, 3)
  tab.click("Watch")
  expect tab.texts(css(".actions button")) == ["Drop the cup", "Take over", "Undropped", ""]
  for (width, height) in [(1280, 720), (1024, 720), (360, 800)] {
    tab.resize(width, height)
    boxes = tab.bounding_boxes(css(".actions button"))
    expect boxes.all(box => box.y == boxes[0].y and box.x + box.width <= F64(width))
  }
}

// ## Replays

// Both charts' playheads, which have to agree.
fn moment_shown(tab: BrowserTab) -> Int {
  expect number_in(tab, "#force .playhead", "x1") - 30 == playhead(tab)
  playhead(tab)
}

// What the scene says: the battery, what's going on, and any verdict.
fn captions(tab: BrowserTab) -> List<Text> { tab.texts(css(".charge b, .activity, .verdict")) }

fn is_replaying(tab: BrowserTab) -> Bool { captions(tab)[1].starts_with("Replaying") }

// Drops a steady drawing as the first try, and replays it.
fn replay_steady(tab: BrowserTab, strength: Int, row: Str) {
  drop_steady(tab, strength)
  expect finished_row(tab) == row
  tab.click("Replay try 1")
}

test "a replay's controls and readout are in sight in any window, and cover nothing" {
  set_time_limit(30m)
  tab = open_world()
  tab.resize(1280, 720)
  tab.store(:local, "records", saved_with(List.filled(36, 6)))
  set_bars(tab, 1, 36, 3)
  tab.click("Best: 2,160")
  replay_steady(tab, 20, "Shattered, 2.66×, 2,640")
  tab.click("Go to the peak")
  tab.scroll_by(css("aside"), 0.0, -2000.0)
  boxes = tab.bounding_boxes(css("figure, .actions, #undropped, tr:has([aria-current=true])"))
  expect boxes.size == 5 and boxes.all(box => is_in_window(box, 1280, 720))

  // The charts are inside the panel, which cuts them off where they scroll out of it.
  for (width, height) in [
    (1280, 720), (1920, 1080), (844, 375), (667, 375), (390, 800), (360, 568),
  ] {
    expect_key_in_sight(tab, width, height)
    others = tab.bounding_boxes(css("canvas, aside"))
    parts = tab.bounding_boxes(css(".replay button, #readout div"))
    expect parts.size == 12 and parts.all(box => is_in_window(box, width, height))
    expect not parts.any(box => others.any(other => other.overlaps(box)))
    expect not tab.bounding_box(css(".verdict")).overlaps(bath_box(tab))
    (table, buttons) = (tab.bounding_box(css(".tries")), tab.bounding_box(css(".row-buttons")))
    expect buttons.x + buttons.width <= table.x + table.width
  }
}

// ## Choosing a replay's moment on the force chart

fn press_chart_at(tab: BrowserTab, moment: F64) {
  tab.point_at(css("#force"), 30.0 + moment, 80.0)
  tab.pointer_down()
  tab.pointer_up()
}

// ## A second press in the same place

type Tool = mouse | finger

// In pixels, from the window's top left corner.
data Spot { x: F64, y: F64 }

fn open_window(width: Int, height: Int, tool: Tool = :mouse) -> BrowserTab {
  tab = open_world(has_touch_screen: tool == :finger)
  tab.resize(width, height)
  tab
}

// Scrolls the target into sight, and finds its middle.
fn aim_at(tab: BrowserTab, target: Str) -> Spot {
  tab.hover(target)
  box = tab.bounding_box(target)
  Spot { x: box.x + box.width / 2.0, y: box.y + box.height / 2.0 }
}

// Where a bar has this strength, as the chart lies now.
fn spot_of_bar(tab: BrowserTab, bar: Int, strength: Int) -> Spot {
  box = tab.bounding_box(css("#drawing"))
  scale = box.width / 400.0
  Spot { x: box.x + F64(25 + bar * 10) * scale, y: box.y + F64(138 - strength * 6) * scale }
}

// These go by the window, so they reach whatever has come to lie at the spot.
fn put_down(tab: BrowserTab, tool: Tool, at: Spot) {
  if tool == :finger {
    tab.finger_down(css("html"), at.x, at.y)
  } else {
    tab.point_at(css("html"), at.x, at.y)
    tab.pointer_down()
  }
}

fn slide(tab: BrowserTab, tool: Tool, to: Spot) {
  if tool == :finger {
    tab.finger_move(css("html"), to.x, to.y)
  } else {
    tab.point_at(css("html"), to.x, to.y)
  }
}

fn lift(tab: BrowserTab, tool: Tool) {
  if tool == :finger { tab.finger_up() } else { tab.pointer_up() }
}

fn press_at(tab: BrowserTab, tool: Tool, at: Spot) {
  put_down(tab, tool, at)
  lift(tab, tool)
}

fn press_twice(tab: BrowserTab, tool: Tool, target: Str) {
  at = aim_at(tab, target)
  press_at(tab, tool, at)
  wait(130ms)
  press_at(tab, tool, at)
}

test "pressing Close twice closes the replay, and leaves the drawing alone" {
  set_time_limit(30m)
  ((width, height), tool) = (each((390, 844), (820, 1180)), each(Tool.mouse, Tool.finger))
  tab = open_window(width, height, tool)
  drop_steady(tab, 20)
  wait_for_verdict(tab)
  set_bars(tab, 1, 36, 5)
  tab.click("Replay try 1")
  wait(1s)
  press_twice(tab, tool, "Close")
  expect not is_replaying(tab) and bars_shown(tab) == List.filled(36, 5)

  wait(1s)
  set_bars(tab, 10, 10, 9)
  expect tab.texts(css("#cost")) == ["Costs 1,840 of 4,000"]
}

test "pressing Replay twice plays it, while a button that stays counts both presses" {
  set_time_limit(30m)
  tool = each(Tool.mouse, Tool.finger)
  tab = open_window(390, 800, tool)
  drop_steady(tab, 20)
  wait_for_verdict(tab)
  tab.scroll_by(css("aside"), 0.0, 2000.0)
  press_twice(tab, tool, "Replay try 1")
  wait(500ms)
  expect tab.is_visible("Pause") and tab.attribute("Full speed", "aria-pressed") == "true"
  expect 0 < moment_shown(tab) < 60 and tab.count(css(".verdict")) == 0
  wait(2s)
  expect moment_shown(tab) == 132 and tab.is_visible("Play")

  tab.press("home")
  press_twice(tab, tool, "One tick forward")
  expect moment_shown(tab) == 2 and tab.is_visible("Play")
  tab.click("Close")
  set_bars(tab, 1, 1, 3)
  expect bars_shown(tab) == [3] + List.filled(35, 20)
}

fn is_within(at: Spot, box: BoundingBox) -> Bool {
  box.x <= at.x <= box.x + box.width and box.y <= at.y <= box.y + box.height
}

// All that a press or a drag could change: what's shown, the drawing, the scrolling and the focus.
fn page_state(tab: BrowserTab) -> (Text, List<BoundingBox>, List<Text>) {
  // All that's after the hint is a tooltip, which follows the pointer whether it presses or not.
  shown = tab.screen().cut_text(tab.texts(css(".hint"))[0]).0
  (shown, tab.bounding_boxes(css(".bar")), tab.texts(css(":focus")))
}

// The steps are seeded and not generated, because each case needs a real browser.
test "whichever button is pressed, a quick press or drag beside it does nothing to anything else" {
  set_time_limit(30m)
  (width, height, tool) = each((390, 800, Tool.finger), (390, 800, :mouse), (1280, 720, :mouse))
  tab = open_window(width, height, tool)
  tab.store(:local, "records", saved_with(List.filled(36, 6)))
  drop_steady(tab, 20)
  wait_for_verdict(tab)
  set_bars(tab, 1, 36, 3)
  tab.set_frame_rate(2)
  var rng = random.new(width), strays = 0
  labels = [
    "Best: 2,160", undropped, "Bring back drawing 1", "Replay try 1", "Quarter speed", "Full speed",
    "One tick back", "One tick forward", "Go to the peak", "Close", "Drop the cup", "Sound",
  ]

  others = ["th:first-child button", "[data-tip-keys=W]", "[role=tab]:nth-child(2)"]
  for button in labels.map(label => role(:button, label)) + others.map(other => css(other)) {
    // The mouse presses just inside an edge, and then just outside it. A browser would give both of
    // a finger's to the same button, so that's only tried where the button has moved or gone.
    middle = aim_at(tab, button)
    box = tab.bounding_box(button)
    inward = if middle.y > F64(height) / 2.0 { -1.0 } else { 1.0 }
    (across, down) = [(1.0, 0.0), (-1.0, 0.0), (0.0, inward)][rng.below(3)]
    edge = Spot {
      x: middle.x + across * (box.width / 2.0 - 1.5),
      y: middle.y + down * (box.height / 2.0 - 1.5),
    }

    first = if tool == :finger { middle } else { edge }
    second = Spot { x: first.x + across * 9.9, y: first.y + down * 9.9 }
    press_at(tab, tool, first)
    wait(Duration.from_ms(rng.below(500)))
    if not (tab.is_visible(button) and is_within(second, tab.bounding_box(button))) {
      before = page_state(tab)
      put_down(tab, tool, second)
      if rng.below(2) == 0 { slide(tab, tool, Spot { x: second.x, y: second.y - 60.0 }) }
      lift(tab, tool)
      expect (button, page_state(tab)) == (button, before)
      strays += 1
    }

    wait(600ms)
  }

  expect strays >= (if tool == :finger { 2 } else { 12 })
}

test "a press counts at once if it's over half a second or ten pixels from one on a button" {
  set_time_limit(30m)
  tool = each(Tool.mouse, Tool.finger)
  tab = open_window(1280, 720, tool)

  // The tour's button ends eight pixels to the left of this one.
  sound = tab.bounding_box("Sound")
  first = Spot { x: sound.x + 1.0, y: sound.y + sound.height / 2.0 }
  for (gap, distance, counts) in [
    (0ms, 9.9, false),
    (490ms, 9.9, false),
    (510ms, 9.9, true),
    (0ms, 10.5, true),
  ] {
    was_touring = tab.is_visible("Take over")
    press_at(tab, tool, first)
    wait(gap)
    press_at(tab, tool, Spot { x: first.x - distance, y: first.y })
    expect (tab.is_visible("Take over") != was_touring) == counts
    wait(1s)
  }

  // A chart isn't a button, and a key isn't a press.
  for (bar, strength) in [(1, 3), (2, 3), (2, 4)] {
    press_at(tab, tool, spot_of_bar(tab, bar, strength))
  }

  expect bars_shown(tab) == [3, 4] + List.filled(34, 8)
  for x in [first.x, first.x - 9.9] { press_at(tab, tool, Spot { x, y: first.y }) }
  tab.press_in("Watch", "enter")
  expect tab.is_visible("Take over")
}

test "pressing the tour's row twice doesn't press the player's row that takes its place" {
  set_time_limit(30m)
  tab = open_window(1280, 720)
  drop_steady(tab, 20)
  wait_for_verdict(tab)
  tab.click("Watch")
  wait_for_verdict(tab)
  press_twice(tab, :mouse, "Bring back drawing 1")
  expect bars_shown(tab) == List.filled(36, 8) and marked_rows(tab) == []
}

// ## A chart stays under its pointer

test "a level stroke that takes over from the tour draws a steady strength" {
  set_time_limit(30m)
  (width, height, scroll) =
    each((1280, 720, 2000.0), (1366, 650, 2000.0), (1440, 790, 2000.0), (1280, 720, 0.0))
  tab = open_window(width, height)
  wait_for_verdict(tab)
  tab.scroll_by(css("aside"), 0.0, scroll)
  (first, last) = (spot_of_bar(tab, 1, 5), spot_of_bar(tab, 36, 5))
  put_down(tab, :mouse, first)
  slide(tab, :mouse, last)
  lift(tab, :mouse)
  expect bars_shown(tab) == List.filled(36, 5)
  expect tab.texts(css("#cost")) == ["Costs 1,800 of 4,000"]

  // Nor does it move afterward, when the next press may be on its way.
  expect spot_of_bar(tab, 1, 5) == first
}

// Keeps a finger on the chart, with the panel as far down as leaves it in sight, and presses keys.
fn expect_charts_to_stay(tab: BrowserTab, chart: Str, keys: [Str]) {
  tab.scroll_by(css("aside"), 0.0, 2000.0)
  at = aim_at(tab, css(chart))
  boxes = tab.bounding_boxes(css("figure svg"))
  put_down(tab, :finger, at)
  for key in keys {
    tab.press(key)
    expect (key, tab.bounding_boxes(css("figure svg"))) == (key, boxes)
    if key == "d" { wait_for_verdict(tab) } else { wait(100ms) }
    expect (key, tab.bounding_boxes(css("figure svg"))) == (key, boxes)
  }

  lift(tab, :finger)
}

test "while a chart is held, neither moves, whatever comes or goes around them" {
  set_time_limit(30m)

  // A test's scrollbars take up no room, so the last window stands for one of 360 that has them.
  (width, height, chart) =
    each((1024, 650, "#drawing"), (390, 844, "#drawing"), (345, 568, "#force"))
  tab = open_window(width, height, :finger)
  choose_cup(tab, "Willow")
  set_bars(tab, 1, 36, 20)

  // The cup and the cost change, and then come Undropped, a verdict, a row and the Best button.
  expect_charts_to_stay(tab, chart, ["w", "w", "d", "w", "w"])
  expect tab.is_visible(undropped) and best_shown(tab) == ["Best: 2,880"]

  // A replay's strip comes, and then goes while the same finger is down or a new one.
  tab.focus("Replay try 1")
  expect_charts_to_stay(tab, chart, ["enter", "escape", "enter"])
  expect is_replaying(tab)
  expect_charts_to_stay(tab, chart, ["escape", "w"])
}

// ## Small windows

fn is_inside(box: BoundingBox, frame: BoundingBox) -> Bool {
  is_within(Spot { x: box.x + 0.5, y: box.y + 0.5 }, frame)
    and is_within(Spot { x: box.x + box.width - 0.5, y: box.y + box.height - 0.5 }, frame)
}

// The charts are in the panel, which cuts them off, so words that stay off it cover neither.
fn expect_scene_in_sight(tab: BrowserTab, width: Int, height: Int) {
  size = "{width} by {height}"
  (bath, canvas) = (bath_box(tab), tab.bounding_box(css("canvas")))
  expect (size, bath.width >= 100.0) == (size, true)
  expect is_inside(bath, canvas) and is_in_window(canvas, width, height)
  others = tab.bounding_boxes(css("aside, .replay"))
  expect not others.any(other => other.overlaps(canvas))

  words = css(".charge, .activity, .verdict, .legend span")
  boxes = tab.bounding_boxes(words)
  expect boxes.size >= 5 and not tab.overflows_horizontally(words)
  for box in boxes {
    is_clear = not box.overlaps(bath) and boxes.count(other => other.overlaps(box)) == 1
    expect (size, box, is_inside(box, canvas) and is_clear) == (size, box, true)
  }
}

test "in a small, wide window the bath, the battery, the tour's line and the key are all whole" {
  set_time_limit(30m)
  (width, height) = each((412, 380), (393, 360), (360, 320), (568, 320))
  tab = open_window(width, height)
  wait(200ms)
  expect tab.is_visible("Playing by itself. Draw to take over.")
  expect_scene_in_sight(tab, width, height)
}

test "in the smallest window a try can be drawn, dropped and replayed" {
  set_time_limit(30m)
  tab = open_window(360, 320)
  replay_steady(tab, 20, "Shattered, 2.66×, 2,640")
  expect_scene_in_sight(tab, 360, 320)
  for label in ["Pause", "Quarter speed", "Full speed", "Go to the peak", "One tick back"] {
    tab.click(label)
  }

  expect moment_shown(tab) == 131
  press_chart_at(tab, 60.0)
  tab.click("One tick forward")
  set_bars(tab, 1, 36, 5)
  expect moment_shown(tab) == 61 and bars_shown(tab) == List.filled(36, 5)
  tab.click("Close")
  expect not is_replaying(tab)
}

// These are the least size, and those on each side of where the layout changes.
fn expect_scene_in_sight_in_any_window(tab: BrowserTab) {
  for width in [360, 559, 560, 703, 728, 1920] {
    for height in [320, 448, 527, 528] {
      tab.resize(width, height)
      expect_scene_in_sight(tab, width, height)
      expect not tab.overflows_horizontally(css("html, aside, .actions button"))
      if tab.count(css(".replay")) == 0 { continue }
      strip = tab.bounding_box(css(".replay"))
      parts = tab.bounding_boxes(css(".replay button, #readout div"))
      expect is_in_window(strip, width, height) and parts.all(part => is_inside(part, strip))
    }
  }

  tab.resize(360, 320)
}

// A touch screen has larger text and buttons.
test "the bath and the words over it are in sight in any window, whatever is going on" {
  set_time_limit(30m)
  tab = open_window(360, 320, each(Tool.mouse, Tool.finger))
  set_bars(tab, 1, 36, 3)
  tab.click("Watch")
  expect_scene_in_sight_in_any_window(tab)

  drop_steady(tab, 20)
  play_into_bar(tab, 2)
  stir_for(tab, 100ms)
  wait_for_verdict(tab)
  expect tab.texts(css(".verdict p")) == [stirred_words]
  expect_scene_in_sight_in_any_window(tab)

  tab.click("Replay try 1")
  tab.press("end")
  expect tab.count(css(".activity, .verdict")) == 2
  expect_scene_in_sight_in_any_window(tab)
}
