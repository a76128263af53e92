// What the GPU draws, and what happens without one.
import shading { vec2 }
import test_tabs { BrowserTab, css, wait }
import ./helpers/controls { drop_steady, wait_for_verdict }
import ./helpers/device { open_page }
import ./helpers/pixels {
  Twin, is_blue, is_gold, is_pale, is_red, is_tea, look_after, seen_at, twin_at,
}

with test_tabs

// The page opens with a try that spends 8 units a tick, so its battery is also its clock.
fn ticks_so_far(tab: BrowserTab) -> Int {
  charge = tab.texts(css(".charge b"))[0].replace(",", "").to_int() else panic("no charge is shown")
  (4000 - charge) / 8
}

// ## The beads

test "each bead is drawn where it is, and in gold only if it bears weight" {
  set_time_limit(30m)
  tab = open_page()
  look_after(tab, 3s)
  Twin { looks, motes: specks, .. } = twin_at(ticks_so_far(tab), 8)
  (bearing, idle) =
    (looks.filter(look => look.is_bearing), looks.filter(look => not look.is_bearing))
  expect bearing.size > 100 and idle.size > 50
  expect bearing.filter(look => not is_gold(seen_at(tab, look.at.x, look.at.y))) == []

  // A few of the others are behind a spark, or one of the red stops.
  hidden = idle.map(look => look.at).filter(at => not is_blue(seen_at(tab, at.x, at.y)))
  expect hidden.size < 10
  for at in hidden {
    color = seen_at(tab, at.x, at.y)
    if specks.all.any(mote => mote.kind == :spark and (mote.at - at).length() < 0.5) {
      expect is_pale(color)
    } else {
      expect is_red(color) and (at.x - 28).abs() > 27.3 and 12.4 < at.y < 14
    }
  }
}

// The beads are still apart here, so none can hide another, and nothing else is in the oil.
test "all 600 beads are drawn, and no others" {
  set_time_limit(30m)
  tab = open_page()
  look_after(tab, 0s)
  centers = twin_at(ticks_so_far(tab), 8).centers
  expect centers.all(at => centers.count(other => (other - at).length() < 0.9) == 1)
  expect centers.count(at => is_blue(seen_at(tab, at.x, at.y))) == 600

  // These points are close enough together that a stray bead in clear oil would cover one.
  points = List.filled_by(90 * 51, k => vec2(F32(k % 90), F32(k / 90)) * 0.6 + vec2(1.3, 0.6))
  clear = points.filter(point => centers.all(at => (at - point).length() > 0.7))
  expect clear.size > 1500
  expect clear.filter(at => is_blue(seen_at(tab, at.x, at.y))) == []
}

test "sparks and spray are drawn where they fly, even if the GPU was lost on their way" {
  set_time_limit(30m)
  tab = open_page()
  if each(false, true) {
    wait(2400ms)
    tab.lose_gpu(missing_for: 1s)
    look_after(tab, 2200ms)
  } else {
    look_after(tab, 2500ms)
  }

  specks = twin_at(ticks_so_far(tab), 8).motes
  spark = specks.all.last_where(mote => mote.kind == :spark) else panic("no column has snapped")
  expect is_pale(seen_at(tab, spark.at.x, spark.at.y))
  drop = specks.all
      .filter(mote => mote.kind == :spray and 1 < mote.at.x < 10)
      .max_by(mote => mote.size)
    else panic("there's no spray")
  color = seen_at(tab, drop.at.x, drop.at.y)
  expect color.g > color.r + 40
}

// ## The bench and its instruments

test "the oil is in its tank, on a table, in front of a wall" {
  set_time_limit(30m)
  tab = open_page()
  look_after(tab, 5s)
  (wall, wood, oil) = (seen_at(tab, 8, 50), seen_at(tab, -7, -10), seen_at(tab, 8, 29))
  expect wall.r > wall.g + 20 and wall.b > wall.g - 5
  expect wood.r > wood.g > wood.b
  expect oil.g > oil.r + 15 and oil.g < 110
  expect is_red(seen_at(tab, 0.35, 13.2)) and is_red(seen_at(tab, 55.65, 13.2))
}

test "the coils glow only while the magnet is on" {
  set_time_limit(30m)
  tab = open_page()
  look_after(tab, 1s)
  expect seen_at(tab, 11.2, -4).b > 80
  look_after(tab, 6s)
  expect seen_at(tab, 11.2, -4).b < 45
}

test "the platform carries the cup down into the oil" {
  set_time_limit(30m)
  tab = open_page()
  look_after(tab, 100ms)
  expect is_pale(seen_at(tab, 27, 46)) and is_pale(seen_at(tab, 8, 39.2))
  look_after(tab, 5s)
  expect not is_pale(seen_at(tab, 25, 46)) and not is_pale(seen_at(tab, 8, 39.2))
  expect is_pale(seen_at(tab, 27, 29))
}

test "the battery drains as the magnet runs, and the gauge's needle follows the force" {
  set_time_limit(30m)
  tab = open_page()

  // The cup is falling freely, and 92 ticks have cost 8 each.
  look_after(tab, 1500ms)
  expect tab.texts(css(".charge")) == ["Battery 3,264"]
  expect is_blue(seen_at(tab, -10, 10)) and not is_blue(seen_at(tab, -10, 13))
  (at_nothing, at_its_weight) = (vec2(64.1, 3.9), vec2(64.6, 6.7))
  expect seen_at(tab, at_nothing.x, at_nothing.y).r
    < 90
    < seen_at(tab, at_its_weight.x, at_its_weight.y).r
  expect is_red(seen_at(tab, 69.4, 4.1)) and not is_red(seen_at(tab, 69.4, 5.9))

  look_after(tab, 5500ms)
  expect tab.texts(css(".charge")) == ["Battery 1,120"]
  expect is_blue(seen_at(tab, -10, -1)) and not is_blue(seen_at(tab, -10, 2))
  expect seen_at(tab, at_nothing.x, at_nothing.y).r
    > 90
    > seen_at(tab, at_its_weight.x, at_its_weight.y).r
}

test "a broken cup lies in a puddle of tea, and is whole again for the next try" {
  set_time_limit(30m)
  tab = open_page()
  drop_steady(tab, 0)
  wait_for_verdict(tab)
  look_after(tab, 3s)
  across_jar = List.filled_by(9, k => F32(20 + 2 * k))
  expect across_jar.all(x => is_tea(seen_at(tab, x, 17.2)))
  expect across_jar.any(x => is_pale(seen_at(tab, x, 19.5)))
  expect not across_jar.any(x => is_pale(seen_at(tab, x, 24.6)))

  look_after(tab, 3s)
  expect is_pale(seen_at(tab, 27, 46)) and not is_tea(seen_at(tab, 18.5, 41.2))
}

// ## With no GPU

test "a try waits while the GPU is lost, and then goes on" {
  set_time_limit(30m)
  tab = open_page()
  wait(1s)
  tab.lose_gpu(missing_for: 1s)
  wait(100ms)
  charge = tab.texts(css(".charge"))
  wait(1s)
  expect tab.texts(css(".charge")) == charge
  look_after(tab, 2s)
  expect tab.texts(css(".charge")) != charge and is_blue(seen_at(tab, -10, 0))
}

test "a broken cup is still in pieces when the GPU comes back" {
  set_time_limit(30m)
  tab = open_page()
  drop_steady(tab, 0)
  wait_for_verdict(tab)
  wait(2700ms)
  tab.lose_gpu(missing_for: 1s)
  look_after(tab, 2200ms)
  expect tab.texts(css(".verdict h2")) == ["Hit bottom"]
  expect is_tea(seen_at(tab, 20, 17.2)) and not is_pale(seen_at(tab, 27, 24.6))
}

test "a browser with no GPU is told so" {
  expect open_page(has_gpu: false).is_visible("This page needs WebGPU.")
}
