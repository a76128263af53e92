import json
import random
import shading { Vec2, vec2 }
import test_tabs { BoundingBox, BrowserTab, TestColor, css, open_blank_tab, open_tab, role, wait }

with test_tabs

// The time limits are long because tests that draw in software slow each other down a great deal.

// Drawing in software is slow, so it's only switched on for the frames that a test looks at.
// There are four ticks to a frame, and looking takes one frame.
fn open_world(has_touch_screen: Bool = false) -> BrowserTab {
  tab = open_blank_tab()
  if has_touch_screen { tab.add_touch_screen() }
  tab.add_gpu()
  tab.resize(1100, 600)
  tab.set_gpu_drawing(false)
  tab.set_frame_rate(15)
  tab.visit("/")
  tab
}

fn look_after(tab: BrowserTab, time: Duration) {
  wait(time)
  tab.set_gpu_drawing(true)
  wait(67ms)
  tab.set_gpu_drawing(false)
}

fn on_canvas(tab: BrowserTab, at: Vec2) -> (F64, F64) {
  box = tab.bounding_box(css("canvas"))
  size = vec2(F32(box.width), F32(box.height))
  camera = scene.camera_for(size)
  pixel = (at - camera.top_left) / camera.size * size
  (F64(pixel.x), F64(pixel.y))
}

// The color at a place in the world.
fn seen_at(tab: BrowserTab, x: F32, y: F32) -> TestColor {
  (left, top) = on_canvas(tab, vec2(x, y))
  tab.color_at(css("canvas"), left, top)
}

fn is_pale(color: TestColor) -> Bool { min(color.r, min(color.g, color.b)) > 150 }

// ## The panel

// Drags the pointer through these slots and strengths.
fn draw_through(tab: BrowserTab, marks: [(Int, Int)]) {
  for k, (slot, strength) in marks {
    tab.point_at(css("#drawing"), F64(35 + slot * 10), F64(138 - strength * 6))
    if k == 0 { tab.pointer_down() }
  }

  tab.pointer_up()
}

fn wait_for_verdict(tab: BrowserTab) {
  while tab.count(css(".verdict")) == 0 { wait(200ms) }
}

fn is_tea(color: TestColor) -> Bool { color.r > 110 and color.r > color.b + 30 }

fn choose_cup(tab: BrowserTab, title: Str) { tab.click(css("[role=tab] span", text: title)) }

test "keys work the buttons, and a try plays out with the sound on" {
  set_time_limit(30m)
  tab = open_world()
  tab.press("s")
  expect tab.attribute("Sound", "aria-pressed") == "true"
  draw_through(tab, [(0, 20), (35, 20)])
  tab.press("d")
  wait(4s)
  expect tab.texts(css(".verdict h2")) == ["Shattered"]
  look_after(tab, 2s)
  expect is_tea(seen_at(tab, 28, 17.2)) and not is_pale(seen_at(tab, 27, 24.6))
  tab.click("Sound")
  expect tab.attribute("Sound", "aria-pressed") == "false"
  tab.press("w")
  expect tab.is_visible("Take over")
}

// ## Drawing during a try
// Bars are numbered from 1 here, as a player would count them.

fn set_bars(tab: BrowserTab, first: Int, last: Int, strength: Int) {
  draw_through(tab, [(first - 1, strength), (last - 1, strength)])
}

fn number_in(tab: BrowserTab, selector: Str, name: Str) -> Int {
  tab.attribute(css(selector), name)?.to_int() else panic("{selector} has no {name}")
}

fn bars_shown(tab: BrowserTab) -> List<Int> {
  List.filled_by(36, slot => number_in(tab, ".bar[x='{31 + slot * 10}']", "height") / 6)
}

fn playhead(tab: BrowserTab) -> Int { number_in(tab, "#drawing .playhead", "x1") - 30 }

// Stops near the middle of the bar.
fn play_into_bar(tab: BrowserTab, bar: Int) {
  while playhead(tab) < bar * 10 - 7 { wait(66ms) }
  expect playhead(tab) < bar * 10
  expect number_in(tab, ".bar.playing", "x") == 21 + bar * 10
}

fn drop_steady(tab: BrowserTab, strength: Int) {
  set_bars(tab, 1, 36, strength)
  tab.click("Drop the cup")
}

// ## Each cup's best drawing

fn best_shown(tab: BrowserTab) -> List<Text> { tab.texts(css("#best")) }

// Saved text in which Canteen has been caught for 2,160 with these bars, and Celadon with a
// steady 4.
fn saved_with(bars: [Int]) -> Text {
  json.fill(
    `{"least_spent":{"canteen":2160,"celadon":1440},"drawings":{"canteen":?,"celadon":?}}`,
    bars.list(),
    List.filled(36, 4),
  )
}

// ## Seeing a row's trace again

fn marked_rows(tab: BrowserTab) -> List<Text> {
  tab.texts(css(".tries tr:has([aria-current=true]) td:first-child"))
}

// ## With only a keyboard

// The arrow keys reach the cups that aren't chosen.
test "Tab reaches everything that can be clicked or dragged in" {
  tab = open_tab("/")
  controls = "canvas, svg[role=slider], button:not([aria-selected=false])"
  var reached = Set<Text>()
  for _ in 0..=tab.count(css(controls)) {
    tab.press("tab")
    if tab.count(css(":is({controls}):focus")) == 1 { reached.add(tab.name_of(css(":focus"))) }
  }

  expect reached.size == tab.count(css(controls)) >= 6
}

test "holding W down takes over just once" {
  tab = open_tab("/")
  tab.key_down("w")
  tab.key_repeat("w")
  expect tab.is_visible("Watch")
}

test "a shortcut's repeats change nothing on the page" {
  set_time_limit(30m)
  tab = open_world()
  for key in ["d", "s", "w"] {
    tab.key_down(key)
    play_into_bar(tab, 2)
    before = tab.screen()
    tab.key_repeat(key)
    expect tab.screen() == before
    tab.key_up(key)
  }
}

// ## Drawings that haven't been dropped

const undropped = "Bring back an undropped drawing"

// ## Replays

// Both charts' playheads, which have to agree.
fn moment_shown(tab: BrowserTab) -> Int {
  expect number_in(tab, "#force .playhead", "x1") - 30 == playhead(tab)
  playhead(tab)
}

// What the scene says: the battery, what's going on, and any verdict.
fn captions(tab: BrowserTab) -> List<Text> { tab.texts(css(".charge b, .activity, .verdict")) }

fn is_replaying(tab: BrowserTab) -> Bool { captions(tab)[1].starts_with("Replaying") }

// ## A second press in the same place

type Tool = mouse | finger

// In pixels, from the window's top left corner.
data Spot { x: F64, y: F64 }

fn open_window(width: Int, height: Int, tool: Tool = :mouse) -> BrowserTab {
  tab = open_world(has_touch_screen: tool == :finger)
  tab.resize(width, height)
  tab
}

// Scrolls the target into sight, and finds its middle.
fn aim_at(tab: BrowserTab, target: Str) -> Spot {
  tab.hover(target)
  box = tab.bounding_box(target)
  Spot { x: box.x + box.width / 2.0, y: box.y + box.height / 2.0 }
}

// Where a bar has this strength, as the chart lies now.
fn spot_of_bar(tab: BrowserTab, bar: Int, strength: Int) -> Spot {
  box = tab.bounding_box(css("#drawing"))
  scale = box.width / 400.0
  Spot { x: box.x + F64(25 + bar * 10) * scale, y: box.y + F64(138 - strength * 6) * scale }
}

// These go by the window, so they reach whatever has come to lie at the spot.
fn put_down(tab: BrowserTab, tool: Tool, at: Spot) {
  if tool == :finger {
    tab.finger_down(css("html"), at.x, at.y)
  } else {
    tab.point_at(css("html"), at.x, at.y)
    tab.pointer_down()
  }
}

fn slide(tab: BrowserTab, tool: Tool, to: Spot) {
  if tool == :finger {
    tab.finger_move(css("html"), to.x, to.y)
  } else {
    tab.point_at(css("html"), to.x, to.y)
  }
}

fn lift(tab: BrowserTab, tool: Tool) {
  if tool == :finger { tab.finger_up() } else { tab.pointer_up() }
}

fn press_at(tab: BrowserTab, tool: Tool, at: Spot) {
  put_down(tab, tool, at)
  lift(tab, tool)
}

fn press_twice(tab: BrowserTab, tool: Tool, target: Str) {
  at = aim_at(tab, target)
  press_at(tab, tool, at)
  wait(130ms)
  press_at(tab, tool, at)
}

test "pressing Close twice closes the replay, and leaves the drawing alone" {
  set_time_limit(30m)
  ((width, height), tool) = (each((390, 844), (820, 1180)), each(Tool.mouse, Tool.finger))
  tab = open_window(width, height, tool)
  drop_steady(tab, 20)
  wait_for_verdict(tab)
  set_bars(tab, 1, 36, 5)
  tab.click("Replay try 1")
  wait(1s)
  press_twice(tab, tool, "Close")
  expect not is_replaying(tab) and bars_shown(tab) == List.filled(36, 5)

  wait(1s)
  set_bars(tab, 10, 10, 9)
  expect tab.texts(css("#cost")) == ["Costs 1,840 of 4,000"]
}

test "pressing Replay twice plays it, while a button that stays counts both presses" {
  set_time_limit(30m)
  tool = each(Tool.mouse, Tool.finger)
  tab = open_window(390, 800, tool)
  drop_steady(tab, 20)
  wait_for_verdict(tab)
  tab.scroll_by(css("aside"), 0.0, 2000.0)
  press_twice(tab, tool, "Replay try 1")
  wait(500ms)
  expect tab.is_visible("Pause") and tab.attribute("Full speed", "aria-pressed") == "true"
  expect 0 < moment_shown(tab) < 60 and tab.count(css(".verdict")) == 0
  wait(2s)
  expect moment_shown(tab) == 132 and tab.is_visible("Play")

  tab.press("home")
  press_twice(tab, tool, "One tick forward")
  expect moment_shown(tab) == 2 and tab.is_visible("Play")
  tab.click("Close")
  set_bars(tab, 1, 1, 3)
  expect bars_shown(tab) == [3] + List.filled(35, 20)
}

fn is_within(at: Spot, box: BoundingBox) -> Bool {
  box.x <= at.x <= box.x + box.width and box.y <= at.y <= box.y + box.height
}

// All that a press or a drag could change: what's shown, the drawing, the scrolling and the focus.
fn page_state(tab: BrowserTab) -> (Text, List<BoundingBox>, List<Text>) {
  // All that's after the hint is a tooltip, which follows the pointer whether it presses or not.
  shown = tab.screen().cut_text(tab.texts(css(".hint"))[0]).0
  (shown, tab.bounding_boxes(css(".bar")), tab.texts(css(":focus")))
}

// The steps are seeded and not generated, because each case needs a real browser.
test "whichever button is pressed, a quick press or drag beside it does nothing to anything else" {
  set_time_limit(30m)
  (width, height, tool) = each((390, 800, Tool.finger), (390, 800, :mouse), (1280, 720, :mouse))
  tab = open_window(width, height, tool)
  tab.store(:local, "records", saved_with(List.filled(36, 6)))
  drop_steady(tab, 20)
  wait_for_verdict(tab)
  set_bars(tab, 1, 36, 3)
  tab.set_frame_rate(2)
  var rng = random.new(width), strays = 0
  labels = [
    "Best: 2,160", undropped, "Bring back drawing 1", "Replay try 1", "Quarter speed", "Full speed",
    "One tick back", "One tick forward", "Go to the peak", "Close", "Drop the cup", "Sound",
  ]

  others = ["th:first-child button", "[data-tip-keys=W]", "[role=tab]:nth-child(2)"]
  for button in labels.map(label => role(:button, label)) + others.map(other => css(other)) {
    // The mouse presses just inside an edge, and then just outside it. A browser would give both of
    // a finger's to the same button, so that's only tried where the button has moved or gone.
    middle = aim_at(tab, button)
    box = tab.bounding_box(button)
    inward = if middle.y > F64(height) / 2.0 { -1.0 } else { 1.0 }
    (across, down) = [(1.0, 0.0), (-1.0, 0.0), (0.0, inward)][rng.below(3)]
    edge = Spot {
      x: middle.x + across * (box.width / 2.0 - 1.5),
      y: middle.y + down * (box.height / 2.0 - 1.5),
    }

    first = if tool == :finger { middle } else { edge }
    second = Spot { x: first.x + across * 9.9, y: first.y + down * 9.9 }
    press_at(tab, tool, first)
    wait(Duration.from_ms(rng.below(500)))
    if not (tab.is_visible(button) and is_within(second, tab.bounding_box(button))) {
      before = page_state(tab)
      put_down(tab, tool, second)
      if rng.below(2) == 0 { slide(tab, tool, Spot { x: second.x, y: second.y - 60.0 }) }
      lift(tab, tool)
      expect (button, page_state(tab)) == (button, before)
      strays += 1
    }

    wait(600ms)
  }

  expect strays >= (if tool == :finger { 2 } else { 12 })
}

test "a press counts at once if it's over half a second or ten pixels from one on a button" {
  set_time_limit(30m)
  tool = each(Tool.mouse, Tool.finger)
  tab = open_window(1280, 720, tool)

  // The tour's button ends eight pixels to the left of this one.
  sound = tab.bounding_box("Sound")
  first = Spot { x: sound.x + 1.0, y: sound.y + sound.height / 2.0 }
  for (gap, distance, counts) in [
    (0ms, 9.9, false),
    (490ms, 9.9, false),
    (510ms, 9.9, true),
    (0ms, 10.5, true),
  ] {
    was_touring = tab.is_visible("Take over")
    press_at(tab, tool, first)
    wait(gap)
    press_at(tab, tool, Spot { x: first.x - distance, y: first.y })
    expect (tab.is_visible("Take over") != was_touring) == counts
    wait(1s)
  }

  // A chart isn't a button, and a key isn't a press.
  for (bar, strength) in [(1, 3), (2, 3), (2, 4)] {
    press_at(tab, tool, spot_of_bar(tab, bar, strength))
  }

  expect bars_shown(tab) == [3, 4] + List.filled(34, 8)
  for x in [first.x, first.x - 9.9] { press_at(tab, tool, Spot { x, y: first.y }) }
  tab.press_in("Watch", "enter")
  expect tab.is_visible("Take over")
}

test "pressing the tour's row twice doesn't press the player's row that takes its place" {
  set_time_limit(30m)
  tab = open_window(1280, 720)
  drop_steady(tab, 20)
  wait_for_verdict(tab)
  tab.click("Watch")
  wait_for_verdict(tab)
  press_twice(tab, :mouse, "Bring back drawing 1")
  expect bars_shown(tab) == List.filled(36, 8) and marked_rows(tab) == []
}

// ## A chart stays under its pointer

test "a level stroke that takes over from the tour draws a steady strength" {
  set_time_limit(30m)
  (width, height, scroll) =
    each((1280, 720, 2000.0), (1366, 650, 2000.0), (1440, 790, 2000.0), (1280, 720, 0.0))
  tab = open_window(width, height)
  wait_for_verdict(tab)
  tab.scroll_by(css("aside"), 0.0, scroll)
  (first, last) = (spot_of_bar(tab, 1, 5), spot_of_bar(tab, 36, 5))
  put_down(tab, :mouse, first)
  slide(tab, :mouse, last)
  lift(tab, :mouse)
  expect bars_shown(tab) == List.filled(36, 5)
  expect tab.texts(css("#cost")) == ["Costs 1,800 of 4,000"]

  // Nor does it move afterward, when the next press may be on its way.
  expect spot_of_bar(tab, 1, 5) == first
}

// Keeps a finger on the chart, with the panel as far down as leaves it in sight, and presses keys.
fn expect_charts_to_stay(tab: BrowserTab, chart: Str, keys: [Str]) {
  tab.scroll_by(css("aside"), 0.0, 2000.0)
  at = aim_at(tab, css(chart))
  boxes = tab.bounding_boxes(css("figure svg"))
  put_down(tab, :finger, at)
  for key in keys {
    tab.press(key)
    expect (key, tab.bounding_boxes(css("figure svg"))) == (key, boxes)
    if key == "d" { wait_for_verdict(tab) } else { wait(100ms) }
    expect (key, tab.bounding_boxes(css("figure svg"))) == (key, boxes)
  }

  lift(tab, :finger)
}

test "while a chart is held, neither moves, whatever comes or goes around them" {
  set_time_limit(30m)

  // A test's scrollbars take up no room, so the last window stands for one of 360 that has them.
  (width, height, chart) =
    each((1024, 650, "#drawing"), (390, 844, "#drawing"), (345, 568, "#force"))
  tab = open_window(width, height, :finger)
  choose_cup(tab, "Willow")
  set_bars(tab, 1, 36, 20)

  // The cup and the cost change, and then come Undropped, a verdict, a row and the Best button.
  expect_charts_to_stay(tab, chart, ["w", "w", "d", "w", "w"])
  expect tab.is_visible(undropped) and best_shown(tab) == ["Best: 2,880"]

  // A replay's strip comes, and then goes while the same finger is down or a new one.
  tab.focus("Replay try 1")
  expect_charts_to_stay(tab, chart, ["enter", "escape", "enter"])
  expect is_replaying(tab)
  expect_charts_to_stay(tab, chart, ["escape", "w"])
}
