// That a press lands where it was aimed, or nowhere.
import random
import shading { vec2 }
import test_tabs { BoundingBox, BrowserTab, css, role, wait }
import ./helpers/controls {
  choose_cup, drop_steady, finished_row, play_into_bar, point_of_bar, press_chart_at, replay_steady,
  set_bars, spot_of_bar, undropped, wait_for_verdict,
}
import ./helpers/device {
  Spot, Tool, aim_at, is_within, lift, open_page, press_at, put_down, saved_with, slide,
}
import ./helpers/pixels { on_canvas }
import ./helpers/readings {
  bars_shown, best_shown, is_replaying, marked_rows, moment_shown, readout,
}

with test_tabs

// ## A second press in the same place

fn press_twice(tab: BrowserTab, tool: Tool, target: Str) {
  at = aim_at(tab, target)
  press_at(tab, tool, at)
  wait(130ms)
  press_at(tab, tool, at)
}

test "pressing Close twice closes the replay, and leaves the drawing alone" {
  set_time_limit(30m)
  ((width, height), tool) = (each((390, 844), (820, 1180)), each(Tool.mouse, Tool.finger))
  tab = open_page(width, height, tool: tool)
  drop_steady(tab, 20)
  wait_for_verdict(tab)
  set_bars(tab, 1, 36, 5)
  tab.click("Replay try 1")
  wait(1s)
  press_twice(tab, tool, "Close")
  expect not is_replaying(tab) and bars_shown(tab) == List.filled(36, 5)

  wait(1s)
  set_bars(tab, 10, 10, 9)
  expect tab.texts(css("#cost")) == ["Costs 1,840 of 4,000"]
}

test "pressing Replay twice plays it, while a button that stays counts both presses" {
  set_time_limit(30m)
  tool = each(Tool.mouse, Tool.finger)
  tab = open_page(390, 800, tool: tool)
  drop_steady(tab, 20)
  wait_for_verdict(tab)
  tab.scroll_by(css("aside"), 0.0, 2000.0)
  press_twice(tab, tool, "Replay try 1")
  wait(500ms)
  expect tab.is_visible("Pause") and tab.attribute("Full speed", "aria-pressed") == "true"
  expect 0 < moment_shown(tab) < 60 and tab.count(css(".verdict")) == 0
  wait(2s)
  expect moment_shown(tab) == 132 and tab.is_visible("Play")

  tab.press("home")
  press_twice(tab, tool, "One tick forward")
  expect moment_shown(tab) == 2 and tab.is_visible("Play")
  tab.click("Close")
  set_bars(tab, 1, 1, 3)
  expect bars_shown(tab) == [3] + List.filled(35, 20)
}

// All that a press or a drag could change: what's shown, the drawing, the scrolling and the focus.
fn page_state(tab: BrowserTab) -> (Text, List<BoundingBox>, List<Text>) {
  // All that's after the hint is a tooltip, which follows the pointer whether it presses or not.
  shown = tab.screen().cut_text(tab.texts(css(".hint"))[0]).0
  (shown, tab.bounding_boxes(css(".bar")), tab.texts(css(":focus")))
}

// The steps are seeded and not generated, because each case needs a real browser.
test "whichever button is pressed, a quick press or drag beside it does nothing to anything else" {
  set_time_limit(30m)
  (width, height, tool) = each((390, 800, Tool.finger), (390, 800, :mouse), (1280, 720, :mouse))
  tab = open_page(width, height, tool: tool)
  tab.store(:local, "records", saved_with(List.filled(36, 6)))
  drop_steady(tab, 20)
  wait_for_verdict(tab)
  set_bars(tab, 1, 36, 3)
  tab.set_frame_rate(2)
  var rng = random.new(width), strays = 0
  labels = [
    "Best: 2,160", undropped, "Bring back drawing 1", "Replay try 1", "Quarter speed", "Full speed",
    "One tick back", "One tick forward", "Go to the peak", "Close", "Drop the cup", "Sound",
  ]

  others = ["th:first-child button", "[data-tip-keys=W]", "[role=tab]:nth-child(2)"]
  for button in labels.map(label => role(:button, label)) + others.map(other => css(other)) {
    // The mouse presses just inside an edge, and then just outside it. A browser would give both of
    // a finger's to the same button, so that's only tried where the button has moved or gone.
    middle = aim_at(tab, button)
    box = tab.bounding_box(button)
    inward = if middle.y > F64(height) / 2.0 { -1.0 } else { 1.0 }
    (across, down) = [(1.0, 0.0), (-1.0, 0.0), (0.0, inward)][rng.below(3)]
    edge = Spot {
      x: middle.x + across * (box.width / 2.0 - 1.5),
      y: middle.y + down * (box.height / 2.0 - 1.5),
    }

    first = if tool == :finger { middle } else { edge }
    second = Spot { x: first.x + across * 9.9, y: first.y + down * 9.9 }
    press_at(tab, tool, first)
    wait(Duration.from_ms(rng.below(500)))
    if not (tab.is_visible(button) and is_within(second, tab.bounding_box(button))) {
      before = page_state(tab)
      put_down(tab, tool, second)
      if rng.below(2) == 0 { slide(tab, tool, Spot { x: second.x, y: second.y - 60.0 }) }
      lift(tab, tool)
      expect (button, page_state(tab)) == (button, before)
      strays += 1
    }

    wait(600ms)
  }

  expect strays >= (if tool == :finger { 2 } else { 12 })
}

test "a press counts at once if it's over half a second or ten pixels from one on a button" {
  set_time_limit(30m)
  tool = each(Tool.mouse, Tool.finger)
  tab = open_page(1280, 720, tool: tool)

  // The tour's button ends eight pixels to the left of this one.
  sound = tab.bounding_box("Sound")
  first = Spot { x: sound.x + 1.0, y: sound.y + sound.height / 2.0 }
  for (gap, distance, counts) in [
    (0ms, 9.9, false),
    (490ms, 9.9, false),
    (510ms, 9.9, true),
    (0ms, 10.5, true),
  ] {
    was_touring = tab.is_visible("Take over")
    press_at(tab, tool, first)
    wait(gap)
    press_at(tab, tool, Spot { x: first.x - distance, y: first.y })
    expect (tab.is_visible("Take over") != was_touring) == counts
    wait(1s)
  }

  // A chart isn't a button, and a key isn't a press.
  for (bar, strength) in [(1, 3), (2, 3), (2, 4)] {
    press_at(tab, tool, spot_of_bar(tab, bar, strength))
  }

  expect bars_shown(tab) == [3, 4] + List.filled(34, 8)
  for x in [first.x, first.x - 9.9] { press_at(tab, tool, Spot { x, y: first.y }) }
  tab.press_in("Watch", "enter")
  expect tab.is_visible("Take over")
}

test "pressing the tour's row twice doesn't press the player's row that takes its place" {
  set_time_limit(30m)
  tab = open_page(1280, 720)
  drop_steady(tab, 20)
  wait_for_verdict(tab)
  tab.click("Watch")
  wait_for_verdict(tab)
  press_twice(tab, :mouse, "Bring back drawing 1")
  expect bars_shown(tab) == List.filled(36, 8) and marked_rows(tab) == []
}

// ## A chart stays under its pointer

test "a level stroke that takes over from the tour draws a steady strength" {
  set_time_limit(30m)
  (width, height, scroll) =
    each((1280, 720, 2000.0), (1366, 650, 2000.0), (1440, 790, 2000.0), (1280, 720, 0.0))
  tab = open_page(width, height)
  wait_for_verdict(tab)
  tab.scroll_by(css("aside"), 0.0, scroll)
  (first, last) = (spot_of_bar(tab, 1, 5), spot_of_bar(tab, 36, 5))
  put_down(tab, :mouse, first)
  slide(tab, :mouse, last)
  lift(tab, :mouse)
  expect bars_shown(tab) == List.filled(36, 5)
  expect tab.texts(css("#cost")) == ["Costs 1,800 of 4,000"]

  // Nor does it move afterward, when the next press may be on its way.
  expect spot_of_bar(tab, 1, 5) == first
}

// Keeps a finger on the chart, with the panel as far down as leaves it in sight, and presses keys.
fn expect_charts_to_stay(tab: BrowserTab, chart: Str, keys: [Str]) {
  tab.scroll_by(css("aside"), 0.0, 2000.0)
  at = aim_at(tab, css(chart))
  boxes = tab.bounding_boxes(css("figure svg"))
  put_down(tab, :finger, at)
  for key in keys {
    tab.press(key)
    expect (key, tab.bounding_boxes(css("figure svg"))) == (key, boxes)
    if key == "d" { wait_for_verdict(tab) } else { wait(100ms) }
    expect (key, tab.bounding_boxes(css("figure svg"))) == (key, boxes)
  }

  lift(tab, :finger)
}

test "while a chart is held, neither moves, whatever comes or goes around them" {
  set_time_limit(30m)

  // A test's scrollbars take up no room, so the last window stands for one of 360 that has them.
  (width, height, chart) =
    each((1024, 650, "#drawing"), (390, 844, "#drawing"), (345, 568, "#force"))
  tab = open_page(width, height, tool: :finger)
  choose_cup(tab, "Willow")
  set_bars(tab, 1, 36, 20)

  // The cup and the cost change, and then come Undropped, a verdict, a row and the Best button.
  expect_charts_to_stay(tab, chart, ["w", "w", "d", "w", "w"])
  expect tab.is_visible(undropped) and best_shown(tab) == ["Best: 2,880"]

  // A replay's strip comes, and then goes while the same finger is down or a new one.
  tab.focus("Replay try 1")
  expect_charts_to_stay(tab, chart, ["enter", "escape", "enter"])
  expect is_replaying(tab)
  expect_charts_to_stay(tab, chart, ["escape", "w"])
}

// ## The mouse's other button

fn right_click_at(tab: BrowserTab, selector: Str, point: (F64, F64)) {
  tab.point_at(css(selector), point.0, point.1)
  tab.right_click(css(selector))
}

test "a right click doesn't take over, draw or stir" {
  set_time_limit(30m)
  tab = open_page(1280, 720)
  right_click_at(tab, "#drawing", point_of_bar(1, 5))
  expect bars_shown(tab) == List.filled(36, 8)
  expect tab.is_visible("Playing by itself. Draw to take over.")

  drop_steady(tab, 7)
  play_into_bar(tab, 5)
  right_click_at(tab, "canvas", on_canvas(tab, vec2(28, 16)))
  wait(200ms)
  right_click_at(tab, "#drawing", point_of_bar(31, 18))
  expect bars_shown(tab) == List.filled(36, 7)
  expect finished_row(tab) == "Caught, 1.81×, 2,520"
}

test "a right click on the force chart leaves a replay where it is" {
  set_time_limit(30m)
  tab = open_page(1280, 720)
  replay_steady(tab, 20, "Shattered, 2.66×, 2,640")
  press_chart_at(tab, 120.0)
  right_click_at(tab, "#force", (30.0 + 30.0, 80.0))
  wait(200ms)
  expect moment_shown(tab) == 120 and tab.is_visible("Play")
  expect readout(tab) == "2.00 s | 0.54× | 20 | 17.3 beads | 157 | 1,600"
}
