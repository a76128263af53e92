// What the browser keeps: each cup's stars, and its best drawing.
import test_tabs { css, wait }
import ./helpers/controls {
  between_presses, choose_cup, draw_through, drop_steady, finished_row, play_into_bar, set_bars,
  undropped, wait_for_verdict,
}
import ./helpers/device { open_page, saved_with }
import ./helpers/pixels { is_gold, look_after, seen_at }
import ./helpers/readings { bars_shown, best_shown, stars_shown }

with test_tabs

// ## Stars

test "a cup that's caught under its weights earns stars, which outlast a reload" {
  set_time_limit(30m)
  tab = open_page()
  choose_cup(tab, "Imperial")
  set_bars(tab, 1, 36, 0)
  draw_through(tab, [(11, 11), (14, 11), (17, 8), (25, 11), (36, 9)])
  tab.click("Drop the cup")
  wait_for_verdict(tab)
  look_after(tab, 0s)
  expect tab.texts(css(".verdict h2")) == ["Caught ★☆☆"]
  expect [5, 12, 43, 50].all(x => is_gold(seen_at(tab, F32(x), 22.5)))

  // It's the red cup that's under the jar.
  expect [24, 25, 31].all(x => seen_at(tab, F32(x), 28).r > seen_at(tab, F32(x), 28).b + 40)

  // The cup is on its shelf, and the one above it is still a shadow.
  expect seen_at(tab, 65.5, 42).r > 120 and seen_at(tab, 65.5, 54.5).r < 40
  tab.reload()
  expect tab.texts(css("[role=tab] .stars")) == ["☆☆☆", "☆☆☆", "☆☆☆", "☆☆☆", "★☆☆", "☆☆☆"]
}

test "saved catches are shown on their own cups, and another tab's appear at once" {
  tab = open_page(
    has_gpu: false,
    saved: `{"least_spent":{"willow":1750,"celadon":1201,"kintsugi":2600,"mug":1}}`,
  )
  expect stars_shown(tab) == [0, 3, 0, 2, 0, 1]
  tab.store(:local, "records", `{"least_spent":{"canteen":2600}}`)
  expect stars_shown(tab) == [2, 0, 0, 0, 0, 0]
}

test "saved text that can't be read gives no stars, and is left alone while the page works" {
  text = each(
    "",
    "null",
    "[3]",
    `{"least_spent":{"canteen":20`,
    `{"least_spent":7}`,
    `{"least_spent":{"canteen":null}}`,
    `{"least_spent":{"canteen":"lots"}}`,
    `{"least_spent":{"canteen":0.5}}`,
    `{"least_spent":{"canteen":1e400}}`,
  )

  tab = open_page(has_gpu: false, saved: text)
  set_bars(tab, 1, 36, 5)
  expect tab.texts(css("#cost")) == ["Costs 1,800 of 4,000"]
  expect stars_shown(tab) == [0, 0, 0, 0, 0, 0] and tab.stored(:local, "records") == text
}

test "a saved charge that no catch could have spent gives no stars, and spoils no other cup's" {
  spent = each(-1, 4001, Int.min_value(), Int.max_value())
  tab = open_page(
    has_gpu: false,
    saved: "\{\"least_spent\":\{\"canteen\":{spent},\"willow\":2400}}",
  )
  expect stars_shown(tab) == [0, 1, 0, 0, 0, 0]
}

test "a catch is saved over bad data" {
  set_time_limit(30m)
  (text, unread) = each(("junk", some("junk")), (`{"least_spent":{"canteen":-1}}`, none))
  tab = open_page()
  tab.store(:local, "records", text)
  drop_steady(tab, 7)
  expect finished_row(tab) == "Caught, 1.81×, 2,520"
  expect stars_shown(tab) == [2, 0, 0, 0, 0, 0]
  expect tab.stored(:local, "records")
    == `{"least_spent":{"canteen":2520},"drawings":{"canteen":[` + "7,".repeat(35) + "7]}}"
  expect tab.stored(:local, "records.unread") == unread
}

test "a catch keeps the other cups' stars, even those that another tab has only just saved" {
  set_time_limit(30m)
  tab = open_page()
  tab.store(:local, "records", `{"least_spent":{"willow":1750}}`)
  drop_steady(tab, 7)
  play_into_bar(tab, 35)
  tab.store(:local, "records", `{"least_spent":{"willow":1750,"celadon":1600}}`, is_heard: false)
  wait_for_verdict(tab)
  tab.reload()
  expect stars_shown(tab) == [2, 3, 0, 1, 0, 0]
}

// ## Each cup's best drawing

test "the best button has the first of the cheapest catches, which outlasts a reload" {
  set_time_limit(30m)
  tab = open_page()
  for (first, strength, spent) in [(1, 6, "2,160"), (1, 7, "2,520"), (10, 8, "2,160")] {
    set_bars(tab, 1, 36, 0)
    set_bars(tab, first, 36, strength)
    tab.click("Drop the cup")
    wait_for_verdict(tab)
    expect tab.texts(css(".verdict p")) == ["Not a drop spilled, for {spent} units of charge."]
    expect best_shown(tab) == ["Best: 2,160"]
  }

  tab.reload()
  tab.click("Best: 2,160")
  expect bars_shown(tab) == List.filled(36, 6)
  expect tab.is_visible("Each try will leave its trace here.")
  tab.click("Drop the cup")
  expect finished_row(tab) == "Caught, 1.80×, 2,160"
  choose_cup(tab, "Willow")
  expect best_shown(tab) == []

  choose_cup(tab, "Canteen")
  set_bars(tab, 1, 10, 0)
  set_bars(tab, 11, 36, 7)
  tab.click("Drop the cup")
  expect finished_row(tab) == "Caught, 1.89×, 1,820"
  for _ in 0..2 {
    set_bars(tab, 1, 36, 3)
    tab.click("Best: 1,820")
    expect bars_shown(tab) == List.filled(10, 0) + List.filled(26, 7)
    expect stars_shown(tab) == [3, 0, 0, 0, 0, 0]
    tab.reload()
  }
}

test "the best drawing is the one that was played, and repeats its catch for the button's charge" {
  set_time_limit(30m)
  tab = open_page()

  // This drawing costs 4,320, so the battery runs flat.
  drop_steady(tab, 12)
  play_into_bar(tab, 30)
  set_bars(tab, 1, 24, 0)
  expect finished_row(tab) == "Caught, 2.56×, 4,000"
  tab.reload()
  tab.click("Best: 4,000")
  expect bars_shown(tab) == List.filled(36, 12)
  tab.click("Drop the cup")
  expect finished_row(tab) == "Caught, 2.56×, 4,000"
}

test "stars that were saved with no drawing get a best button from a catch that equals them" {
  set_time_limit(30m)
  tab = open_page()
  tab.store(:local, "records", `{"least_spent":{"canteen":2160}}`)
  tab.reload()
  expect stars_shown(tab)[0] == 2 and best_shown(tab) == []
  drop_steady(tab, 7)
  expect finished_row(tab) == "Caught, 1.81×, 2,520"
  expect stars_shown(tab)[0] == 2 and best_shown(tab) == []
  expect tab.stored(:local, "records") == `{"least_spent":{"canteen":2160}}`

  chart = tab.bounding_box(css("#drawing"))
  drop_steady(tab, 6)
  wait_for_verdict(tab)
  expect best_shown(tab) == ["Best: 2,160"]
  expect tab.bounding_box(css("#drawing")) == chart
}

test "a catch keeps the best drawings that another tab has only just saved" {
  set_time_limit(30m)
  tab = open_page()
  drop_steady(tab, 7)
  play_into_bar(tab, 35)
  tab.store(:local, "records", saved_with(List.filled(36, 6)), is_heard: false)
  expect finished_row(tab) == "Caught, 1.81×, 2,520"
  expect tab.stored(:local, "records") == saved_with(List.filled(36, 6))
  expect best_shown(tab) == ["Best: 2,160"]
}

test "a bad saved drawing gives no best button, and spoils no stars and no other cup's drawing" {
  tab = open_page(has_gpu: false, saved: saved_with(List.filled(35, 6) + each<List<Int>>([], [21])))
  expect stars_shown(tab) == [2, 0, 0, 2, 0, 0] and best_shown(tab) == []
  choose_cup(tab, "Celadon")
  expect bars_shown(tab) == List.filled(36, 8)
  tab.click("Best: 1,440")
  expect bars_shown(tab) == List.filled(36, 4)
}

test "the best button ends the tour, and loses no undropped drawing" {
  tab = open_page(has_gpu: false, saved: saved_with(List.filled(36, 6)))
  set_bars(tab, 1, 36, 3)
  tab.click("Watch")
  tab.click("Best: 2,160")
  expect tab.is_visible("Watch") and bars_shown(tab) == List.filled(36, 6)
  wait(between_presses)
  tab.click(undropped)
  expect bars_shown(tab) == List.filled(36, 3)
}

test "in mid-try, the best button counts only ahead of the playhead" {
  set_time_limit(30m)
  tab = open_page()
  tab.store(:local, "records", saved_with(List.filled(36, 6)))
  drop_steady(tab, 8)
  play_into_bar(tab, 24)
  tab.click("Best: 2,160")
  expect bars_shown(tab) == List.filled(36, 6)
  expect finished_row(tab) == "Caught, 1.76×, 2,640"
  tab.click("Bring back drawing 1")
  expect bars_shown(tab) == List.filled(24, 8) + List.filled(12, 6)
}
