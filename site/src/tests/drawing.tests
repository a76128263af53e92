// Drawing the magnet's strength, before a try and during one.
import random
import test_tabs { BrowserTab, css }
import ../rules/plan { Mark }
import ./helpers/controls {
  drop_steady, finished_row, play_into_bar, point_of_bar, set_bars, spot_of_bar,
}
import ./helpers/device { Spot, lift, open_page, put_down, slide }
import ./helpers/readings { bars_shown }

with test_tabs

// ## Strokes and keys

test "a drawing shows what it costs, or when the battery will run flat" {
  tab = open_page(has_gpu: false)
  set_bars(tab, 1, 36, 5)
  expect tab.texts(css("#cost")) == ["Costs 1,800 of 4,000"]
  tab.point_at(css("#drawing"), 100.0, 30.0)
  expect tab.texts(css("#cost")) == ["Costs 1,800 of 4,000"]

  set_bars(tab, 36, 13, 20)
  expect tab.texts(css("#cost")) == ["Runs flat at 4.8 s"]
  expect tab.count(css(".bar.unpaid")) == 7
  bars = tab.bounding_boxes(css(".bar"))
  expect 3.8 < bars[12].height / bars[11].height < 4.0
}

test "the arrow keys draw too" {
  tab = open_page(has_gpu: false)
  set_bars(tab, 36, 1, 0)
  for key in ["left", "down", "right", "up", "up"] { tab.press_in(css("#drawing"), key) }
  expect tab.attribute(css("#drawing"), "aria-valuetext") == "2 at 0.2 s"
  expect tab.texts(css("#cost")) == ["Costs 20 of 4,000"]
}

test "the arrow keys go on from the last press, and stop at the chart's edges" {
  tab = open_page(1280, 720, has_gpu: false)
  set_bars(tab, 1, 36, 5)
  set_bars(tab, 36, 36, 19)
  for key in ["right", "right", "up", "up", "up"] { tab.press(key) }
  expect bars_shown(tab) == List.filled(35, 5) + [20]
  expect tab.texts(css("#cost")) == ["Costs 1,950 of 4,000"]
  expect tab.attribute(css("#drawing"), "aria-valuetext") == "20 at 5.8 s"
}

test "a stroke that leaves the chart draws as far as its edge, and ends where it's let go" {
  tab = open_page(1280, 720, has_gpu: false)
  set_bars(tab, 1, 36, 0)
  start = spot_of_bar(tab, 30, 20)
  put_down(tab, :mouse, start)
  slide(tab, :mouse, Spot { x: 1279.0, y: start.y - 60.0 })
  lift(tab, :mouse)
  slide(tab, :mouse, spot_of_bar(tab, 3, 10))
  expect bars_shown(tab) == List.filled(29, 0) + List.filled(7, 20)
  expect tab.texts(css("#cost")) == ["Costs 1,400 of 4,000"]
}

test "a second finger on the chart doesn't wipe out the bars between it and the first" {
  tab = open_page(tool: :finger, has_gpu: false)
  (first, second) = (point_of_bar(1, 10), point_of_bar(36, 1))
  tab.finger_down(css("#drawing"), first.0, first.1)
  tab.finger_down(css("#drawing"), second.0, second.1, finger: 2)
  expect bars_shown(tab) == [10] + List.filled(34, 8) + [1]
}

// The steps are seeded and not generated, because each case needs a real browser.
test "however fingers come and go on the chart, each draws just its own stroke" {
  set_time_limit(30m)
  tab = open_page(tool: :finger, has_gpu: false)
  var rng = random.new(each(0..3)), bars = List.filled(36, 8), pens = Map<Int, Mark>()
  for _ in 0..12 {
    (finger, mark) = (1 + rng.below(3), Mark { slot: rng.below(36), strength: rng.below(21) })
    (x, y) = point_of_bar(mark.slot + 1, mark.strength)
    if pens.has(finger) and rng.below(3) == 0 {
      tab.finger_up(finger: finger)
      _ = pens.swap_remove(finger)
      continue
    }

    if pens.has(finger) {
      tab.finger_move(css("#drawing"), x, y, finger: finger)
    } else {
      tab.finger_down(css("#drawing"), x, y, finger: finger)
    }

    // A finger slides in several moves, each of which is rounded, so its line isn't quite straight.
    (from, shown) = (pens.get(finger) else mark, bars_shown(tab))
    expect shown[mark.slot] == mark.strength
    for slot, strength in shown {
      if min(from.slot, mark.slot) <= slot <= max(from.slot, mark.slot) {
        expect min(from.strength, mark.strength) <= strength <= max(from.strength, mark.strength)
      } else {
        expect strength == bars[slot]
      }
    }

    pens[finger] = mark
    bars = shown
  }
}

// ## Drawing during a try

// Drops the drawing that's on the chart, which has to repeat the try that has just ended.
fn expect_same_try_again(tab: BrowserTab) {
  lines = css("polyline.weight")
  (row, trace) = (finished_row(tab), tab.attribute(lines, "points"))
  tab.click("Drop the cup")
  expect finished_row(tab) == row
  expect trace is not none and tab.attribute(lines, "points") == trace
}

test "redrawing behind the playhead changes the chart, but not the try's drawing" {
  set_time_limit(30m)
  tab = open_page()
  drop_steady(tab, 8)
  play_into_bar(tab, 30)
  set_bars(tab, 13, 24, 4)
  expect tab.texts(css("#cost")) == ["Costs 2,400 of 4,000"]
  expect bars_shown(tab) == List.filled(12, 8) + List.filled(12, 4) + List.filled(12, 8)
  expect finished_row(tab) == "Caught, 1.76×, 2,880"
  expect tab.texts(css("#cost")) == ["Costs 2,400 of 4,000"]

  tab.click("Bring back drawing 1")
  expect bars_shown(tab) == List.filled(36, 8)
  expect_same_try_again(tab)
}

test "redrawing from the bar that's playing counts from the next bar, by pointer or by keys" {
  set_time_limit(30m)
  tab = open_page()
  drop_steady(tab, 8)
  play_into_bar(tab, 16)
  if each("pointer", "keys") == "pointer" {
    set_bars(tab, 16, 36, 10)
  } else {
    for _ in 16..=36 {
      for key in ["up", "up", "left"] { tab.press_in(css("#drawing"), key) }
    }
  }

  expect finished_row(tab) == "Caught, 2.28×, 3,280"
  expect tab.texts(css("#cost")) == ["Costs 3,300 of 4,000"]

  tab.click("Bring back drawing 1")
  expect bars_shown(tab) == List.filled(16, 8) + List.filled(20, 10)
  expect tab.texts(css("#cost")) == ["Costs 3,280 of 4,000"]
  expect_same_try_again(tab)
}

test "redrawing ahead of the playhead counts in this try" {
  set_time_limit(30m)
  tab = open_page()
  drop_steady(tab, 8)
  play_into_bar(tab, 7)
  set_bars(tab, 25, 36, 6)
  expect finished_row(tab) == "Caught, 1.76×, 2,640"

  tab.click("Bring back drawing 1")
  expect_same_try_again(tab)
}

test "redrawing bars that the try never reaches is kept, up to the moment when it ends" {
  set_time_limit(30m)
  tab = open_page()
  drop_steady(tab, 20)
  play_into_bar(tab, 7)
  set_bars(tab, 1, 3, 0)
  set_bars(tab, 19, 36, 0)
  expect finished_row(tab) == "Shattered, 2.66×, 2,640"

  set_bars(tab, 30, 36, 5)
  tab.click("Bring back drawing 1")
  expect bars_shown(tab) == List.filled(18, 20) + List.filled(18, 0)
  expect tab.texts(css("#cost")) == ["Costs 3,600 of 4,000"]
}

test "redrawing by bringing a drawing back leaves the bars that have been played" {
  set_time_limit(30m)
  tab = open_page()
  set_bars(tab, 1, 36, 8)
  set_bars(tab, 13, 24, 4)
  tab.click("Drop the cup")
  expect finished_row(tab) == "Hit bottom, 5.73×, 1,552"

  drop_steady(tab, 8)
  play_into_bar(tab, 30)
  tab.click("Bring back drawing 1")
  expect tab.texts(css("#cost")) == ["Costs 2,400 of 4,000"]
  expect finished_row(tab) == "Caught, 1.76×, 2,880"
  tab.click("Bring back drawing 2")
  expect bars_shown(tab) == List.filled(36, 8)
}

test "redrawing doesn't lose the bars that a flat battery couldn't pay for" {
  set_time_limit(30m)
  tab = open_page()
  drop_steady(tab, 12)
  expect finished_row(tab) == "Caught, 2.56×, 4,000"

  set_bars(tab, 1, 36, 3)
  tab.click("Bring back drawing 1")
  expect bars_shown(tab) == List.filled(36, 12)
}
