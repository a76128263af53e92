// The shortcuts, and getting about with only a keyboard.
import test_tabs { css, wait }
import ./helpers/controls { play_into_bar, set_bars }
import ./helpers/device { open_page }
import ./helpers/pixels { is_pale, is_tea, look_after, seen_at }

with test_tabs

test "keys work the buttons, and a try plays out with the sound on" {
  set_time_limit(30m)
  tab = open_page()
  tab.press("s")
  expect tab.attribute("Sound", "aria-pressed") == "true"
  set_bars(tab, 1, 36, 20)
  tab.press("d")
  wait(4s)
  expect tab.texts(css(".verdict h2")) == ["Shattered"]
  look_after(tab, 2s)
  expect is_tea(seen_at(tab, 28, 17.2)) and not is_pale(seen_at(tab, 27, 24.6))
  tab.click("Sound")
  expect tab.attribute("Sound", "aria-pressed") == "false"
  tab.press("w")
  expect tab.is_visible("Take over")
}

// The arrow keys reach the cups that aren't chosen.
test "Tab reaches everything that can be clicked or dragged in" {
  tab = open_page(has_gpu: false)
  controls = "canvas, svg[role=slider], button:not([aria-selected=false])"
  var reached = Set<Text>()
  for _ in 0..=tab.count(css(controls)) {
    tab.press("tab")
    if tab.count(css(":is({controls}):focus")) == 1 { reached.add(tab.name_of(css(":focus"))) }
  }

  expect reached.size == tab.count(css(controls)) >= 6
}

test "holding W down takes over just once" {
  tab = open_page(has_gpu: false)
  tab.key_down("w")
  tab.key_repeat("w")
  expect tab.is_visible("Watch")
}

test "a shortcut's repeats change nothing on the page" {
  set_time_limit(30m)
  tab = open_page()
  for key in ["d", "s", "w"] {
    tab.key_down(key)
    play_into_bar(tab, 2)
    before = tab.screen()
    tab.key_repeat(key)
    expect tab.screen() == before
    tab.key_up(key)
  }
}
