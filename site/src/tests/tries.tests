// A try from its drop to its row, the tour's tries, and what's brought back afterward.
import random
import test_tabs { css, wait }
import ./helpers/controls {
  between_presses, choose_cup, drop_steady, finished_lines, finished_row, play_into_bar, set_bars,
  undropped, wait_for_verdict,
}
import ./helpers/device { open_page, saved_with }
import ./helpers/readings {
  bars_shown, best_shown, captions, lines_shown, marked_rows, playhead, rows_shown, stars_shown,
}

with test_tabs

// ## Tries and cups

// By 11 seconds, the tour has moved on to another cup.
test "a first catch goes just as README.md shows, however long the tour has played" {
  set_time_limit(30m)
  tab = open_page(1280, 720)
  wait(each(0s, 11s))
  tab.click("Take over")
  choose_cup(tab, "Canteen")
  set_bars(tab, 1, 36, 7)
  expect tab.texts(css("#cost")) == ["Costs 2,520 of 4,000"]
  tab.click("Drop the cup")
  wait_for_verdict(tab)
  expect tab.texts(css(".verdict h2")) == ["Caught ★★☆"]
  expect rows_shown(tab) == ["1 | Caught | 1.81× | 2,520"]
}

test "each try is explained, leaves a trace and a row, and can be brought back" {
  set_time_limit(30m)
  tab = open_page()
  expect tab.is_visible("Each try will leave its trace here.")
  drop_steady(tab, 7)
  wait_for_verdict(tab)
  expect tab.texts(css(".verdict p")) == ["Not a drop spilled, for 2,520 units of charge."]
  trace = tab.attribute(css("polyline.weight"), "points") else ""
  expect trace.starts_with("31,98.0 ")
    and trace.contains(" 130,138.0 ")
    and trace.split(' ').list().size == 360
  expect (tab.attribute(css("polyline.height"), "points") else "").starts_with("31,58.0 ")
  expect tab.attribute(css(".breaking"), "height") == "16"

  drop_steady(tab, 20)
  wait_for_verdict(tab)
  expect tab.texts(css(".verdict p"))
    == ["Too stiff. At 2.2 s the cup felt 2.66× its weight. Ease off there, or brake sooner."]
  drop_steady(tab, 0)
  wait_for_verdict(tab)
  expect tab.texts(css(".verdict p"))
    == ["Too soft. The platform struck the stops at 3.5 s. Draw a stronger magnet."]
  expect tab.count(css("polyline.faded")) == 3
  expect rows_shown(tab) == [
    "3 | Hit bottom | 12.84× | 0",
    "2 | Shattered | 2.66× | 2,640",
    "1 | Caught | 1.81× | 2,520",
  ]

  tab.click("Bring back drawing 1")
  expect tab.texts(css("#cost")) == ["Costs 2,520 of 4,000"]
  wait(7s)
  expect tab.is_visible("Rehearsing your drawing")
}

test "each cup has its own terms" {
  tab = open_page(has_gpu: false)
  set_bars(tab, 1, 36, 5)
  expect not tab.is_visible("weights land")
  choose_cup(tab, "Imperial")
  expect tab.is_visible("weights land")
  expect tab.texts(css("#brief, #goals, #cost, #limit")) == [
    "Two more weights land after four seconds.",
    "★★ for 2,550 units or fewer, and ★★★ for 2,350.",
    "Costs 1,800 of 2,800",
    "Breaks over 2.30×",
  ]
}

test "each cup lists its own tries, and choosing it brings back its latest row's drawing" {
  set_time_limit(30m)
  tab = open_page()
  for strength in [20, 19] {
    drop_steady(tab, strength)
    wait_for_verdict(tab)
  }

  // A cup that hasn't been tried keeps what's on the chart.
  set_bars(tab, 1, 36, 0)
  set_bars(tab, 1, 9, 20)
  choose_cup(tab, "Celadon")
  expect tab.is_visible("Each try will leave its trace here.")
  tab.click("Drop the cup")
  wait_for_verdict(tab)
  expect tab.texts(css(".verdict p"))
    == ["The battery ran flat, and the columns melted. Spend less before the oil."]

  choose_cup(tab, "Canteen")
  expect tab.texts(css(".tries td")).chunks(5).map(row => row[..2].join(" "))
    == ["2 Shattered", "1 Shattered"]
  expect bars_shown(tab) == List.filled(36, 19)
  choose_cup(tab, "Celadon")
  expect bars_shown(tab) == List.filled(9, 20) + List.filled(27, 0)
}

test "a try that's given up for another cup leaves no row, no trace and no star" {
  set_time_limit(30m)
  tab = open_page()
  drop_steady(tab, 7)
  play_into_bar(tab, 20)
  for title in ["Willow", "Canteen"] {
    choose_cup(tab, title)
    wait(4s)
    expect tab.is_visible("Each try will leave its trace here.")
    expect tab.count(css("figure polyline")) == 0
  }

  expect stars_shown(tab) == [0, 0, 0, 0, 0, 0] and tab.stored(:local, "records") is none
}

test "dropping again gives up the try, and starts another with a full battery" {
  set_time_limit(30m)
  tab = open_page(1280, 720)
  drop_steady(tab, 20)
  play_into_bar(tab, 7)
  drop_steady(tab, 7)
  expect captions(tab) == ["4,000", "Mixing the beads"]
  wait_for_verdict(tab)
  expect tab.count(css("polyline.faded")) == 1
  expect rows_shown(tab) == ["1 | Caught | 1.81× | 2,520"]
}

test "a try goes on through a press on its own cup's tab, and through a replay's keys" {
  set_time_limit(30m)
  tab = open_page(1280, 720)
  drop_steady(tab, 7)
  play_into_bar(tab, 20)
  choose_cup(tab, "Canteen")
  for key in ["p", "escape"] { tab.press(key) }
  expect captions(tab)[1] == "Dropping"
  expect finished_row(tab) == "Caught, 1.81×, 2,520"
  expect tab.texts(css(".verdict h2")) == ["Caught ★★☆"] and best_shown(tab) == ["Best: 2,520"]
}

test "rows are numbered over all the cups, and a sorted table replays the right one" {
  set_time_limit(30m)
  tab = open_page(1280, 720)
  drop_steady(tab, 20)
  wait_for_verdict(tab)
  choose_cup(tab, "Willow")
  drop_steady(tab, 0)
  wait_for_verdict(tab)
  expect rows_shown(tab) == ["2 | Hit bottom | 14.14× | 0"]
  choose_cup(tab, "Canteen")
  drop_steady(tab, 6)
  wait_for_verdict(tab)
  (first, third) = ("1 | Shattered | 2.66× | 2,640", "3 | Caught | 1.80× | 2,160")
  expect rows_shown(tab) == [third, first]

  for _ in 0..2 {
    tab.click(css("th button", text: "Spent"))
    wait(1s)
  }

  expect rows_shown(tab) == [first, third]
  tab.click("Replay try 1")
  tab.press("end")
  expect captions(tab) == ["1,360", "Replaying try 1", "Shattered"]
  expect marked_rows(tab) == ["1"] and rows_shown(tab) == [first, third]
  expect bars_shown(tab) == List.filled(36, 6)
}

// ## The tour

test "the page plays by itself until the player draws, and earns no stars by it" {
  set_time_limit(30m)
  tab = open_page()
  wait(7s)
  expect tab.texts(css(".verdict h2")) == ["Caught"]
  wait(4s)
  expect tab.texts(css("[role=tab][aria-selected=true] span")) == ["Willow"]
  expect tab.is_visible("Playing by itself. Draw to take over.")
  expect tab.texts(css("[role=tab] .stars")).all(stars => stars == "☆☆☆")

  set_bars(tab, 4, 4, 3)
  wait(3s)
  expect tab.is_visible("Rehearsing your drawing")
  tab.click("Watch")
  expect tab.texts(css("[role=tab][aria-selected=true] span")) == ["Canteen"]
}

test "a try that changes hands just before its catch earns no stars, and leaves no row" {
  set_time_limit(30m)
  tab = open_page()
  play_into_bar(tab, 35)
  tab.click("Take over")
  wait(1s)
  expect tab.is_visible("Each try will leave its trace here.")

  tab.click("Drop the cup")
  play_into_bar(tab, 35)
  tab.click("Watch")
  wait_for_verdict(tab)
  expect tab.texts(css(".verdict h2")) == ["Caught"]
  tab.click("Take over")
  expect tab.is_visible("Each try will leave its trace here.")
  expect stars_shown(tab) == [0, 0, 0, 0, 0, 0] and tab.stored(:local, "records") is none
}

// ## Seeing a row's trace again

test "a row's trace is shown again, even from before the last five, until the next drop" {
  set_time_limit(30m)
  tab = open_page()
  drop_steady(tab, 20)
  first = finished_lines(tab)
  expect finished_row(tab) == "Shattered, 2.66×, 2,640" and first.size == 2
  later = [19, 18, 17, 16, 0].map(strength => {
    drop_steady(tab, strength)
    finished_lines(tab)
  })

  expect not later.has(first) and marked_rows(tab) == []

  // The last try's ending is still on show.
  tab.click("Bring back drawing 1")
  expect lines_shown(tab) == first and marked_rows(tab) == ["1"]
  expect tab.count(css("polyline.faded")) == 5 and tab.count(css("[role=img] .playhead")) == 0
  set_bars(tab, 5, 5, 3)
  wait(6s)
  expect tab.is_visible("Rehearsing your drawing")
  expect lines_shown(tab) == first and marked_rows(tab) == ["1"]

  tab.click("Bring back drawing 3")
  expect lines_shown(tab) == later[1] and marked_rows(tab) == ["3"]
  tab.click("Bring back drawing 1")
  drop_steady(tab, 19)
  expect marked_rows(tab) == []
  play_into_bar(tab, 5)
  expect (lines_shown(tab)[0] else "").split(' ').list().size == playhead(tab)
  wait_for_verdict(tab)
  expect lines_shown(tab) == later[0] and marked_rows(tab) == []
}

test "a row's trace stays for the best or an undropped drawing, but not for a cup or the tour" {
  set_time_limit(30m)
  tab = open_page()
  tab.store(:local, "records", saved_with(List.filled(36, 6)))
  drop_steady(tab, 20)
  first = finished_lines(tab)
  drop_steady(tab, 0)
  second = finished_lines(tab)
  set_bars(tab, 1, 36, 3)
  for label in ["Bring back drawing 1", "Best: 2,160", undropped] { tab.click(label) }
  expect lines_shown(tab) == first and marked_rows(tab) == ["1"]

  choose_cup(tab, "Willow")
  expect lines_shown(tab) == []
  choose_cup(tab, "Canteen")
  expect lines_shown(tab) == second and marked_rows(tab) == []

  for label in ["Bring back drawing 1", "Watch", "Take over"] { tab.click(label) }
  expect lines_shown(tab) == second and marked_rows(tab) == []
}

test "a row's trace isn't brought back between a drop and its verdict, or from the tour" {
  set_time_limit(30m)
  tab = open_page()
  drop_steady(tab, 20)
  wait_for_verdict(tab)
  drop_steady(tab, 0)
  second = finished_lines(tab)
  tab.click("Drop the cup")
  expect tab.is_visible("Mixing the beads")
  tab.click("Bring back drawing 1")
  expect bars_shown(tab) == List.filled(36, 20) and marked_rows(tab) == []
  set_bars(tab, 1, 36, 0)
  play_into_bar(tab, 5)
  so_far = lines_shown(tab)
  tab.click("Bring back drawing 2")
  expect lines_shown(tab) == so_far and marked_rows(tab) == []
  wait_for_verdict(tab)
  expect lines_shown(tab) == second and marked_rows(tab) == []

  // The tour's row has the same number as the player's first.
  tab.click("Watch")
  wait_for_verdict(tab)
  tab.click("Bring back drawing 1")
  expect bars_shown(tab) == List.filled(36, 8)
  expect lines_shown(tab) == second and marked_rows(tab) == []
}

// ## Drawings that haven't been dropped

test "a drawing outlasts the tour" {
  tab = open_page(has_gpu: false)
  set_bars(tab, 1, 36, 3)
  expect not tab.is_visible(undropped)
  tab.click("Watch")
  expect bars_shown(tab) == List.filled(36, 8)
  wait(between_presses)
  tab.click(undropped)
  expect bars_shown(tab) == List.filled(36, 3)
  expect tab.is_visible("Watch") and not tab.is_visible(undropped)
}

test "a drawing outlasts a look at another cup, until it has a row of its own" {
  set_time_limit(30m)
  tab = open_page()
  drop_steady(tab, 20)
  wait_for_verdict(tab)
  set_bars(tab, 1, 36, 19)
  for title in ["Willow", "Canteen"] { choose_cup(tab, title) }
  expect bars_shown(tab) == List.filled(36, 20)
  tab.click(undropped)
  expect bars_shown(tab) == List.filled(36, 19)

  tab.click("Drop the cup")
  wait_for_verdict(tab)
  tab.click("Bring back drawing 1")
  expect not tab.is_visible(undropped)
}

// The steps are seeded and not generated, because each case needs a real browser.
test "whichever controls are used, a drawing is only ever lost by drawing over it" {
  set_time_limit(30m)
  tab = open_page()
  drop_steady(tab, 20)
  wait_for_verdict(tab)

  // With so few frames, no try gets as far as its row.
  tab.set_frame_rate(1)
  var rng = random.new(1), made = List<List<Int>>()
  for step in 0..40 {
    match rng.below(6) {
      0 | 1 => {
        before = bars_shown(tab)
        set_bars(tab, 1 + step % 36, 36, rng.below(20))
        made = made.filter(bars => bars != before) + [bars_shown(tab)]
      }
      2 => tab.press(["w", "d"][rng.below(2)])
      3 => choose_cup(tab, ["Canteen", "Willow"][rng.below(2)])
      4 => if tab.is_visible("Bring back drawing 1") { tab.click("Bring back drawing 1") }
      else => if tab.is_visible(undropped) { tab.click(undropped) }
    }

    wait(between_presses)
  }

  expect made.size >= 3
  tab.press("w")
  found = made.map(_ => {
    tab.click(undropped)
    bars_shown(tab)
  })

  expect found.sorted() == made.sorted()
}
