// Replaying a row's try.
import test_tabs { BrowserTab, TestColor, css, wait }
import ./helpers/controls {
  choose_cup, drop_steady, finished_lines, finished_row, play_into_bar, point_of_bar,
  press_chart_at, replay_steady, set_bars, undropped, wait_for_verdict,
}
import ./helpers/device { open_page, saved_with }
import ./helpers/pixels { is_blue, is_gold, is_pale, is_tea, look_after, seen_at, twin_at }
import ./helpers/readings {
  bars_shown, captions, is_replaying, lines_shown, marked_rows, moment_shown, number_in, playhead,
  readout,
}

with test_tabs

// ## Opening, closing and the controls

test "a replay takes the ending's place, pauses on the verdict, and closes to a rehearsal" {
  set_time_limit(30m)
  tab = open_page()
  drop_steady(tab, 20)
  lines = finished_lines(tab)
  set_bars(tab, 1, 36, 5)
  tab.click("Replay try 1")
  expect captions(tab) == ["4,000", "Replaying try 1"] and moment_shown(tab) == 0
  expect marked_rows(tab) == ["1"] and lines_shown(tab) == lines
  wait(1s)
  moment = moment_shown(tab)
  expect 56 <= moment <= 64 and captions(tab)[0] == (4000 - 20 * moment).with_commas()
  expect number_in(tab, ".bar.playing", "x") == 31 + moment / 10 * 10

  // By now the ending would have left the cup in pieces on the stops.
  look_after(tab, 3s)
  expect captions(tab) == ["1,360", "Replaying try 1", "Shattered"] and moment_shown(tab) == 132
  expect is_pale(seen_at(tab, 27, 38)) and not is_tea(seen_at(tab, 18.5, 33.1))

  tab.press("escape")
  expect captions(tab) == ["4,000", "Mixing the beads"]
  play_into_bar(tab, 2)
  expect captions(tab) == [(4000 - 5 * playhead(tab)).with_commas(), "Rehearsing your drawing"]
  expect marked_rows(tab) == ["1"] and lines_shown(tab) == lines
  expect bars_shown(tab) == List.filled(36, 5) and tab.count(css("polyline.faded")) == 1
}

test "a replay is closed by a drop, a cup, the tour or another row, and by nothing else" {
  set_time_limit(30m)
  tab = open_page()
  tab.store(:local, "records", saved_with(List.filled(36, 6)))
  drop_steady(tab, 20)
  first = finished_lines(tab)
  drop_steady(tab, 19)
  second = finished_lines(tab)
  tab.click("Replay try 1")
  wait(500ms)
  before = (captions(tab), moment_shown(tab))
  set_bars(tab, 1, 36, 3)
  choose_cup(tab, "Canteen")
  for (label, strength) in [("Best: 2,160", 6), (undropped, 3), ("Bring back drawing 1", 20)] {
    tab.click(label)
    expect bars_shown(tab) == List.filled(36, strength)
    expect (captions(tab), moment_shown(tab)) == before and lines_shown(tab) == first
  }

  for number in [1, 2] {
    tab.click("Replay try {number}")
    expect captions(tab) == ["4,000", "Replaying try {number}"] and moment_shown(tab) == 0
    wait(200ms)
  }

  expect marked_rows(tab) == ["2"] and lines_shown(tab) == second
  tab.click("Bring back drawing 1")
  expect not is_replaying(tab) and marked_rows(tab) == ["1"] and lines_shown(tab) == first

  tab.click("Replay try 1")
  choose_cup(tab, "Willow")
  expect captions(tab) == ["2,400", "Mixing the beads"]
  choose_cup(tab, "Canteen")
  tab.click("Replay try 1")
  tab.click("Drop the cup")
  expect not is_replaying(tab) and marked_rows(tab) == [] and tab.is_disabled("Replay try 1")

  // The tour's row has the same number as the player's first.
  tab.press("w")
  tab.press("w")
  tab.click("Replay try 1")
  tab.click("Watch")
  expect not is_replaying(tab)
  wait_for_verdict(tab)
  expect tab.is_visible("Bring back drawing 1") and not tab.is_visible("Replay try 1")
  expect tab.stored(:local, "records") == saved_with(List.filled(36, 6))
}

test "a replay's controls play, pause, step and slow it, and the readout follows" {
  set_time_limit(30m)
  tab = open_page()
  replay_steady(tab, 20, "Shattered, 2.66×, 2,640")
  expect readout(tab) == "0.00 s | 1.00× | 0 | 24.0 beads | 0 | 4,000"
  wait_for_verdict(tab)
  for _ in 0..2 {
    expect readout(tab) == "2.20 s | 2.66× | 20 | 15.9 beads | 294 | 1,360"
    expect tab.is_visible("Play") and tab.texts(css(".verdict")) == ["Shattered"]
    tab.click("One tick forward")
  }

  tab.click("One tick back")
  expect readout(tab).starts_with("2.18 s | 2.53× | 20 | 16.0 beads | ")
  expect captions(tab) == ["1,380", "Replaying try 1"]

  tab.click("Go to the peak")
  tab.click("Quarter speed")
  expect tab.attribute("Quarter speed", "aria-pressed") == "true"
  tab.click("Play")
  tab.click("One tick back")
  expect moment_shown(tab) == 0 and tab.is_visible("Play")

  // At 15 frames a second the page's clock loses a little, since it limits the gap between them.
  tab.set_frame_rate(20)
  tab.key_down("p")
  tab.key_repeat("p")
  tab.key_up("p")
  wait(4s)
  tab.click("Pause")
  paused_at = moment_shown(tab)
  expect 59 <= paused_at <= 61
  wait(1s)
  expect moment_shown(tab) == paused_at

  tab.click("Replay try 1")
  expect tab.attribute("Full speed", "aria-pressed") == "true" and tab.is_visible("Pause")
  tab.click("Close")
  expect captions(tab) == ["4,000", "Mixing the beads"] and not tab.is_visible("Pause")

  tab.click("Replay try 1")
  tab.hover("Close")
  wait(400ms)
  expect tab.count(css("[role=tooltip]")) == 1
  tab.press("escape")
  expect not is_replaying(tab)
}

test "a replay's Peak goes to the first of two equal moments" {
  set_time_limit(30m)
  tab = open_page()
  replay_steady(tab, 12, "Caught, 2.56×, 4,000")
  tab.click("Go to the peak")
  wait(200ms)
  expect moment_shown(tab) == 159 and readout(tab).starts_with("2.65 s | 2.56× | 12 | 13.6 beads")
  expect captions(tab)[0] == "2,092"
  tab.click("One tick forward")
  expect readout(tab).starts_with("2.67 s | 2.56× | ")
}

// ## Choosing a moment on the force chart

test "the force chart goes to the nearest moment, by the mouse or by keys" {
  set_time_limit(30m)
  tab = open_page()
  replay_steady(tab, 20, "Shattered, 2.66×, 2,640")
  expect tab.is_focused(css("#force"))
  press_chart_at(tab, 119.7)
  wait(200ms)
  expect readout(tab) == "2.00 s | 0.54× | 20 | 17.3 beads | 157 | 1,600"
  expect tab.attribute(css("#force[role=slider]"), "aria-valuetext")
    == "Time 2.00 s, Force 0.54×, Magnet 20, Above the stops 17.3 beads, Bearing weight 157"
  press_chart_at(tab, 300.0)
  expect moment_shown(tab) == 132

  tab.pointer_down()
  for moment in [100, 20, 21, 90] {
    tab.point_at(css("#force"), 30.3 + F64(moment), 80.0)
    expect moment_shown(tab) == moment
  }

  tab.pointer_up()
  tab.point_at(css("#force"), 50.0, 80.0)
  tab.press("p")
  for (key, moment) in [("left", 89), ("end", 132), ("right", 132), ("home", 0), ("right", 1)] {
    tab.press(key)
    expect moment_shown(tab) == moment and tab.is_visible("Play")
  }

  // With no replay it's only a picture.
  tab.press("escape")
  press_chart_at(tab, 60.0)
  expect not is_replaying(tab) and tab.count(css("#force[role=img]:not([tabindex])")) == 1
  tab.press("d")
  expect tab.is_disabled("Replay try 1")
}

test "a finger drags a replay both ways, and the force chart follows only the latest" {
  set_time_limit(30m)
  tab = open_page(tool: :finger)
  replay_steady(tab, 20, "Shattered, 2.66×, 2,640")
  tab.finger_down(css("#force"), 70.0, 80.0)
  for moment in [110, 10] {
    tab.finger_move(css("#force"), 30.0 + F64(moment), 30.0)
    expect moment_shown(tab) == moment and tab.is_visible("Play")
  }

  tab.finger_down(css("#force"), 130.0, 80.0, finger: 2)
  tab.finger_move(css("#force"), 60.0, 80.0)
  tab.finger_up()
  expect moment_shown(tab) == 100
  tab.finger_move(css("#force"), 150.0, 80.0, finger: 2)
  expect moment_shown(tab) == 120
}

test "the force chart doesn't follow a finger that was down before the replay, or before another" {
  set_time_limit(30m)
  tab = open_page(1280, 720, tool: :finger)
  replay_steady(tab, 20, "Shattered, 2.66×, 2,640")
  tab.finger_down(css("#force"), 70.0, 80.0)
  tab.finger_down(css("#force"), 130.0, 80.0, finger: 2)
  tab.finger_up(finger: 2)
  tab.finger_move(css("#force"), 90.0, 80.0)
  expect moment_shown(tab) == 100
  tab.finger_up()

  // A finger on the other chart takes nothing from this one.
  (x, y) = point_of_bar(1, 3)
  tab.finger_down(css("#force"), 70.0, 80.0)
  tab.finger_down(css("#drawing"), x, y, finger: 2)
  tab.finger_move(css("#force"), 90.0, 80.0)
  expect moment_shown(tab) == 60 and bars_shown(tab) == [3] + List.filled(35, 20)
  for finger in [1, 2] { tab.finger_up(finger: finger) }

  tab.press("escape")
  tab.finger_down(css("#force"), 70.0, 80.0)
  tab.press_in("Replay try 1", "enter")
  tab.finger_move(css("#force"), 74.0, 80.0)
  expect moment_shown(tab) == 0 and tab.is_visible("Pause")
}

test "the force chart's moment has every bead where it was, and gold only if it bore weight" {
  set_time_limit(30m)
  tab = open_page()
  replay_steady(tab, 8, "Caught, 1.76×, 2,880")

  // Columns are sparking when it jumps back, but only the stops may hide a bead afterward.
  press_chart_at(tab, 170.0)
  tab.press("p")
  wait(500ms)
  press_chart_at(tab, 180.0)
  look_after(tab, 0s)
  unclear = twin_at(180, 8).looks.filter(look => {
    color = seen_at(tab, look.at.x, look.at.y)
    not (if look.is_bearing { is_gold(color) } else { is_blue(color) })
  })

  // That includes the pixel at a stop's edge, where the two colors blend.
  expect unclear.all(look => (look.at.x - 28).abs() > 27.15 and 12.4 < look.at.y < 14)
}

test "the force chart finds the late weights on the platform only after they've landed" {
  set_time_limit(30m)
  tab = open_page()
  choose_cup(tab, "Imperial")
  drop_steady(tab, 8)
  expect finished_row(tab) == "Caught, 1.76×, 2,800"
  choose_cup(tab, "Canteen")
  drop_steady(tab, 20)
  wait_for_verdict(tab)
  choose_cup(tab, "Imperial")
  tab.click("Replay try 1")
  tab.press("end")
  look_after(tab, 0s)
  expect readout(tab).starts_with("6.00 s | 0.61× | 0 | 1.2 beads | ") and captions(tab)[0] == "0"
  expect [5, 50].all(x => is_gold(seen_at(tab, F32(x), 18.7)))

  press_chart_at(tab, 180.0)
  look_after(tab, 0s)
  expect readout(tab).starts_with("3.00 s | 1.58× | 8 | 10.4 beads | ")
  expect captions(tab)[0] == "1,360"
  expect not [5, 50].any(x => is_gold(seen_at(tab, F32(x), 27.9)))
  expect [12, 43].all(x => is_gold(seen_at(tab, F32(x), 27.4)))
}

// ## Drawing during a replay

// Each outlined bar's number and strength.
fn outlines(tab: BrowserTab) -> List<(Int, Int)> {
  List.filled_by(36, slot => slot).filter_map(slot => {
    outline = ".outline[x='{31 + slot * 10}']"
    if tab.count(css(outline)) == 0 { return none }
    some((slot + 1, (138 - number_in(tab, outline, "y")) / 6))
  })
}

test "drawing during a replay outlines the row's bars, and changes neither it nor the next try" {
  set_time_limit(30m)
  tab = open_page()
  replay_steady(tab, 7, "Caught, 1.81×, 2,520")
  saved = tab.stored(:local, "records")
  press_chart_at(tab, 180.0)
  expect outlines(tab) == []
  set_bars(tab, 1, 36, 6)
  wait(200ms)
  expect readout(tab) == "3.00 s | 1.39× | 7 | 9.7 beads | 224 | 2,740"
  expect outlines(tab) == List.filled_by(36, slot => (slot + 1, 7))
  tab.press_in(css("#force"), "end")
  expect saved is not none and tab.stored(:local, "records") == saved

  tab.press("d")
  expect not is_replaying(tab) and outlines(tab) == [] and tab.is_disabled("Replay try 1")
  play_into_bar(tab, 35)
  expect tab.is_disabled("Replay try 1")
  expect finished_row(tab) == "Caught, 1.80×, 2,160" and tab.is_enabled("Replay try 1")
}

test "a try that was redrawn is replayed as it was played, and outlines the bars that differ" {
  set_time_limit(30m)
  tab = open_page()
  drop_steady(tab, 8)
  play_into_bar(tab, 20)
  set_bars(tab, 1, 36, 5)
  expect finished_row(tab) == "Caught, 1.76×, 2,400"
  tab.click("Replay try 1")
  for (moment, strength) in [(200.0, "8"), (201.0, "5")] {
    press_chart_at(tab, moment)
    expect tab.texts(css("#readout dd"))[2] == strength
  }

  tab.press("end")
  expect captions(tab) == ["1,600", "Replaying try 1", "Caught"]
  expect bars_shown(tab) == List.filled(36, 5)
  expect outlines(tab) == List.filled_by(20, slot => (slot + 1, 8))

  tab.press("escape")
  expect captions(tab)[1] == "Mixing the beads" and outlines(tab) == []
  play_into_bar(tab, 2)
  expect captions(tab) == [(4000 - 5 * playhead(tab)).with_commas(), "Rehearsing your drawing"]
  expect marked_rows(tab) == ["1"]
}

// ## Gliding at quarter speed

// From here on, there's a frame for each tick. It returns just after one, so that the next twenty
// waits can each be rounded up to a millisecond without taking in another.
fn slow_down(tab: BrowserTab) {
  tab.set_frame_rate(60)
  wait(100ms)
  moment = playhead(tab)
  while playhead(tab) == moment { wait(1ms) }
  tab.click("Quarter speed")
}

fn play_from(tab: BrowserTab, moment: Int) {
  press_chart_at(tab, F64(moment))
  tab.press("p")
}

fn sixtieths(count: Int) -> Duration { Duration.from_ms((1000 * count).ceil_div(60)) }

test "while a replay glides, its figures and its controls go by the last moment reached" {
  set_time_limit(30m)
  tab = open_page()
  replay_steady(tab, 20, "Shattered, 2.66×, 2,640")
  slow_down(tab)
  play_from(tab, 110)
  for _ in 0..3 {
    wait(sixtieths(1))
    expect readout(tab) == "1.83 s | 0.00× | 20 | 18.7 beads | 0 | 1,800"
    expect moment_shown(tab) == 110
    tab.click("Quarter speed")
  }

  wait(sixtieths(1))
  expect readout(tab) == "1.85 s | 0.00× | 20 | 18.5 beads | 0 | 1,780" and moment_shown(tab) == 111

  for (label, moment) in [("One tick forward", 111), ("One tick back", 109)] {
    play_from(tab, 110)
    wait(sixtieths(2))
    tab.click(label)
    expect moment_shown(tab) == moment and tab.is_visible("Play")
  }

  play_from(tab, 131)
  wait(sixtieths(2))
  for _ in 0..2 { tab.press("p") }
  for _ in 0..4 {
    expect captions(tab) == ["1,380", "Replaying try 1"]
    wait(sixtieths(1))
  }

  expect captions(tab) == ["1,360", "Replaying try 1", "Shattered"] and tab.is_visible("Play")
  expect moment_shown(tab) == 132 and readout(tab).contains("15.9 beads")

  play_from(tab, 31)
  wait(sixtieths(2))
  expect readout(tab).starts_with("0.52 s | 0.91× | ")
  tab.click("Full speed")
  for moment in [32, 33] {
    wait(sixtieths(1))
    expect moment_shown(tab) == moment
  }
}

// A hundred pixels from across the top of the bath and the platform.
fn glimpse(tab: BrowserTab) -> List<TestColor> {
  look_after(tab, 0s, frame: sixtieths(1))
  List.filled_by(100, k => seen_at(tab, 2 + F32(k) * 0.53, 20 + F32(k % 20) * 0.7))
}

test "a bead is drawn on its way between two moments, and a pause draws the first of them" {
  set_time_limit(30m)
  tab = open_page(1280, 720)
  replay_steady(tab, 20, "Shattered, 2.66×, 2,640")
  slow_down(tab)

  // The fastest bead covers the first two points at moment 9, and the last two at moment 10.
  (from, to) = (twin_at(9, 20).centers, twin_at(10, 20).centers)
  id = List.filled_by(600, id => id).max_by(id => (to[id] - from[id]).length())
    else panic("no bead")
  shares: List<F32> = [-0.5, 0, 1, 1.5]
  points = shares.map(share => from[id].mix(to[id], share))
  play_from(tab, 9)
  wait(sixtieths(1))
  look_after(tab, 0s, frame: sixtieths(1))
  expect points.map(at => seen_at(tab, at.x, at.y).b > 100) == [false, true, true, false]

  press_chart_at(tab, 110.0)
  pressed = glimpse(tab)
  tab.press("p")
  wait(sixtieths(1))
  expect glimpse(tab) != pressed
  tab.press("p")
  expect glimpse(tab) == pressed
}
