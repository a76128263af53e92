// The glass rod: what holds it, and what it does to a try.
import random
import shading { vec2 }
import test_tabs { BrowserTab, css, wait }
import ./helpers/controls {
  drop_steady, finished_row, play_into_bar, point_in_scene, press_chart_at, set_bars, stir_for,
  wait_for_verdict,
}
import ./helpers/device { open_page }
import ./helpers/pixels { is_glass, look_after, on_canvas, seen_at }
import ./helpers/readings {
  best_shown, lines_shown, marked_rows, moment_shown, playhead, stars_shown, stirred_words,
}

with test_tabs

// A bead can pass for glass at one point, but not all round it.
fn is_rod_at(tab: BrowserTab, x: F32, y: F32) -> Bool {
  offsets: List<F32> = [-0.8, -0.3, 0.3, 0.8]
  offsets.all(offset => is_glass(seen_at(tab, x + offset, y)))
}

// Draws a frame, once the rod has had time to come or go.
fn is_rod_seen(tab: BrowserTab, x: Int, y: Int) -> Bool {
  look_after(tab, 67ms)
  is_rod_at(tab, F32(x), F32(y))
}

// ## By pointer

test "the rod is drawn under the pointer, for as long as that's held down" {
  set_time_limit(30m)
  tab = open_page()
  point_in_scene(tab, 15, 22)
  tab.pointer_down()
  look_after(tab, 1s)
  expect is_glass(seen_at(tab, 15, 22))
  tab.pointer_up()
  look_after(tab, 0s)
  expect seen_at(tab, 15, 22).g < 80
}

test "the rod stays with the finger that holds it, while another comes and goes" {
  set_time_limit(30m)
  tab = open_page(tool: :finger)
  (held, other) = (on_canvas(tab, vec2(15, 22)), on_canvas(tab, vec2(40, 10)))
  tab.finger_down(css("canvas"), held.0, held.1)
  tab.finger_down(css("canvas"), other.0, other.1, finger: 2)
  tab.finger_move(css("canvas"), other.0 + 30.0, other.1, finger: 2)
  wait(500ms)
  tab.finger_up(finger: 2)
  look_after(tab, 100ms)
  expect is_glass(seen_at(tab, 15, 22))
}

// ## By keys

test "the arrow keys push the rod through the bath, for as long as one is held down" {
  set_time_limit(30m)
  tab = open_page()
  tab.focus(css("canvas"))

  // The rod starts at (28, 16), and each press moves it two beads, but not into the glass.
  for _ in 0..15 { tab.press("left") }
  for _ in 0..5 { tab.press("right") }
  tab.key_down("up")
  for _ in 0..2 { tab.key_repeat("up") }
  look_after(tab, 1s)
  expect is_glass(seen_at(tab, 12, 22))
  if each("let go", "tab away") == "let go" { tab.key_up("up") } else { tab.press("tab") }
  look_after(tab, 0s)
  expect not is_glass(seen_at(tab, 12, 22))
}

// The magnet is off and the platform stays up, so nothing in the oil hides the rod or moves it.
fn get_ready_to_stir(tab: BrowserTab) {
  set_bars(tab, 1, 36, 0)
  wait(1s)
  tab.focus(css("canvas"))
}

test "the rod stays in until the last arrow key is let go, whatever other keys do" {
  set_time_limit(30m)
  (first, last) = each(("up", "left"), ("left", "up"))
  tab = open_page()
  get_ready_to_stir(tab)
  for key in ["left", "up"] { tab.key_down(key) }
  tab.key_up(first)
  expect is_rod_seen(tab, 26, 18)
  tab.press("s")
  expect tab.attribute("Sound", "aria-pressed") == "true" and is_rod_seen(tab, 26, 18)
  tab.key_up(last)
  expect not is_rod_seen(tab, 26, 18)
}

test "no arrow key counts as held once the bath has lost the focus" {
  set_time_limit(30m)
  tab = open_page()
  get_ready_to_stir(tab)
  tab.key_down("left")
  tab.press("tab")
  expect not is_rod_seen(tab, 26, 16)
  tab.key_up("left")
  tab.focus(css("canvas"))
  tab.key_down("right")
  expect is_rod_seen(tab, 28, 16)
  tab.key_up("right")
  expect not is_rod_seen(tab, 28, 16)
  drop_steady(tab, 7)
  expect finished_row(tab) == "Caught, 1.81×, 2,520"
}

table stride(key: Str) -> (Int, Int) {
  "left"  => (-2, 0)
  "right" => (2, 0)
  "up"    => (0, 2)
  "down"  => (0, -2)
  else    => (0, 0)
}

// The steps are seeded and not generated, because each case needs a real browser.
test "however keys and the focus come and go, the rod is in just while the bath holds an arrow" {
  set_time_limit(30m)
  tab = open_page()
  get_ready_to_stir(tab)
  var rng = random.new(4), down = Set<Text>(), held = Set<Text>(), x = 28, y = 16
  var seen = Set<Int>(), stale_repeats = 0
  for step in 0..30 {
    key = ["left", "right", "up", "down", "x"][rng.below(5)]
    var is_push = false
    if step % 8 == 7 {
      tab.focus("Sound")
      tab.focus(css("canvas"))
      held = Set()
    } else if not down.has(key) {
      tab.key_down(key)
      down.add(key)
      if key != "x" { held.add(key) }
      is_push = true
    } else if rng.below(3) == 0 {
      tab.key_repeat(key)
      is_push = held.has(key)
      if key != "x" and not is_push { stale_repeats += 1 }
    } else {
      tab.key_up(key)
      down.swap_remove(key)
      held.swap_remove(key)
    }

    if is_push { (x, y) = (x + stride(key).0, y + stride(key).1) }
    expect (step, is_rod_seen(tab, x, y)) == (step, held.size > 0)
    seen.add(held.size)
  }

  expect seen.has(0) and seen.has(2) and stale_repeats > 0
}

test "the rod leaves with the window's focus, but a pointer keeps it when only the bath's goes" {
  set_time_limit(30m)
  tab = open_page()
  get_ready_to_stir(tab)
  tab.key_down("left")
  point_in_scene(tab, 40, 10)
  tab.pointer_down()
  tab.press("tab")
  expect is_rod_seen(tab, 40, 10)
  tab.hide()
  tab.show()
  expect not is_rod_seen(tab, 40, 10)
}

// ## Stirred tries

test "a stirred catch says so and earns nothing, and the same drawing left alone does" {
  set_time_limit(30m)
  tab = open_page()
  drop_steady(tab, 7)
  play_into_bar(tab, 3)
  stir_for(tab, 1s)
  row = finished_row(tab)
  expect row.starts_with("Caught stirred, ") and row.ends_with(", 2,520")
  expect tab.name_of(css(".tries td:has(.stirred)")) == "Caught stirred"
  expect tab.texts(css(".verdict h2, .verdict p")) == ["Caught", stirred_words]
  expect tab.count(css("polyline.faded")) == 1
  expect stars_shown(tab) == [0, 0, 0, 0, 0, 0] and tab.stored(:local, "records") is none
  expect best_shown(tab) == []

  tab.click("Drop the cup")
  expect finished_row(tab) == "Caught, 1.81×, 2,520"
  expect tab.texts(css(".verdict h2")) == ["Caught ★★☆"]
  expect stars_shown(tab) == [2, 0, 0, 0, 0, 0] and best_shown(tab) == ["Best: 2,520"]
}

test "a try isn't stirred by the rod in the mixing before it, or in the ending after it" {
  set_time_limit(30m)
  tab = open_page()
  drop_steady(tab, 7)
  stir_for(tab, 600ms)
  expect tab.is_visible("Mixing the beads")
  wait_for_verdict(tab)
  stir_for(tab, 1s)
  expect finished_row(tab) == "Caught, 1.81×, 2,520"
  expect tab.texts(css(".verdict h2")) == ["Caught ★★☆"]
  expect stars_shown(tab) == [2, 0, 0, 0, 0, 0]
}

test "a press that begins outside the bath stirs nothing, even if it's dragged in" {
  set_time_limit(30m)
  tab = open_page(1280, 720)
  drop_steady(tab, 7)
  play_into_bar(tab, 5)
  point_in_scene(tab, 8, 50)
  tab.pointer_down()
  point_in_scene(tab, 28, 16)
  wait(1s)
  tab.pointer_up()
  expect finished_row(tab) == "Caught, 1.81×, 2,520"
  expect tab.texts(css(".verdict h2")) == ["Caught ★★☆"]
}

test "a mishap that's stirred by the keys isn't blamed on the drawing, and costs no stars" {
  set_time_limit(30m)
  tab = open_page()
  tab.store(:local, "records", `{"least_spent":{"canteen":2160}}`)
  drop_steady(tab, 0)
  play_into_bar(tab, 3)
  tab.focus(css("canvas"))
  tab.key_down("left")
  wait(100ms)
  tab.key_up("left")
  expect finished_row(tab).starts_with("Hit bottom stirred, ")
  expect tab.texts(css(".verdict p")) == [stirred_words]
  expect tab.stored(:local, "records") == `{"least_spent":{"canteen":2160}}`
}

test "the tour's try can be stirred too" {
  set_time_limit(30m)
  tab = open_page()
  play_into_bar(tab, 3)
  stir_for(tab, 100ms)
  expect finished_row(tab).starts_with("Caught stirred, ")
  expect tab.texts(css(".verdict p")) == ["You stirred the bath."]
}

test "the force chart finds the rod where it was, and a replay can't be stirred" {
  set_time_limit(30m)
  tab = open_page()
  drop_steady(tab, 7)
  play_into_bar(tab, 15)
  came = playhead(tab) + 1
  for x in [15, 40] {
    point_in_scene(tab, F32(x), 12)
    if x == 15 { tab.pointer_down() }
    wait(if x == 15 { 300ms } else { 700ms })
  }

  tab.pointer_up()
  went = playhead(tab)
  row = finished_row(tab)
  forces = (lines_shown(tab)[0] else "").split(' ').list()
  tab.click("Replay try 1")
  for (moment, x, is_there) in [(came - 1, 15, false), (came, 15, true), (went, 40, true)] {
    press_chart_at(tab, F64(moment))
    look_after(tab, 0s)
    expect is_rod_at(tab, F32(x), 12) == is_there
    force = tab.texts(css("#readout dd"))[1].replace("×", "").to_float() else panic("no force")
    expect forces[moment - 1] == "{30 + moment},{(138.0 - 40.0 * force).to_fixed(1)}"
  }

  tab.press("right")
  point_in_scene(tab, 40, 12)
  tab.pointer_down()
  look_after(tab, 200ms)
  expect not is_rod_at(tab, 40, 12) and moment_shown(tab) == went + 1
  tab.pointer_up()

  press_chart_at(tab, F64(forces.size - 5))
  tab.press("p")
  expect finished_row(tab) == row and row.contains("stirred") and marked_rows(tab) == ["1"]
  expect tab.count(css(".row-buttons")) == 1 and tab.stored(:local, "records") is none
}
