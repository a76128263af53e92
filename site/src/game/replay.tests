import random
import vectors { vec2 }
import ../physics/iron { Vec }
import ../physics/rig { center_of, in_diameters }
import ../rules/plan { Plan }
import ./cups { Cup }
import ./playing { play }

// The force, the magnet, the height, the beads that bear weight and the battery.
fn figures_at(edit shown: Replay, moment: Int) -> List<Int> {
  shown.go_to(moment)
  readout = shown.readout()
  [readout.force, readout.strength, readout.height, readout.bearing, shown.charge()]
}

test "a replay plays a moment a tick, or one in four, and pauses at the last" {
  set_time_limit(2m)
  var shown = play(:players_try, :canteen, Plan.steady(20)).replay()
  for _ in 0..131 { shown.step() }
  expect shown.moment == 131 and shown.is_playing
  for _ in 0..5 { shown.step() }
  expect shown.moment == 132 and not shown.is_playing

  shown.set_slow(true)
  shown.play_or_pause()
  expect shown.moment == 0 and shown.is_playing
  for _ in 0..240 { shown.step() }
  expect shown.moment == 60
  shown.play_or_pause()
  for _ in 0..8 { shown.step() }
  expect shown.moment == 60 and not shown.is_playing
}

// Plays on for this many ticks, and returns the moment and its quarters after each.
fn play_for(edit shown: Replay, ticks: Size) -> List<(Int, Int)> {
  if not shown.is_playing { shown.play_or_pause() }
  List.filled_by(ticks, _ => {
    shown.step()
    (Int(shown.moment), Int(shown.quarters))
  })
}

test "between two moments, a pause goes back to the last, and full speed goes on to the next" {
  set_time_limit(2m)
  var shown = play(:players_try, :canteen, Plan.steady(20)).replay()
  shown.set_slow(true)
  shown.go_to(110)
  expect play_for(edit shown, 2) == [(110, 1), (110, 2)]
  shown.play_or_pause()
  expect (shown.moment, shown.quarters) == (110, 0)
  expect play_for(edit shown, 5) == [(110, 1), (110, 2), (110, 3), (111, 0), (111, 1)]

  shown.go_to(31)
  expect play_for(edit shown, 1) == [(31, 1)]
  shown.set_slow(true)
  expect play_for(edit shown, 1) == [(31, 2)]
  shown.set_slow(false)
  expect shown.quarters == 2 and play_for(edit shown, 2) == [(32, 0), (33, 0)]

  shown.set_slow(true)
  shown.go_to(131)
  expect play_for(edit shown, 5) == [(131, 1), (131, 2), (131, 3), (132, 0), (132, 0)]
  expect not shown.is_playing
}

test "a shattered cup's figures, at its first and last moments and beyond them" {
  set_time_limit(2m)
  var shown = play(:players_try, :canteen, Plan.steady(20)).replay()
  expect [132, 133].all(moment => figures_at(edit shown, moment) == [266, 20, 159, 294, 1360])
  expect figures_at(edit shown, 120) == [54, 20, 173, 157, 1600]
  expect [0, -1].all(moment => figures_at(edit shown, moment) == [100, 0, 240, 0, 4000])
}

test "the peak is the first of two equal moments, and a battery runs flat when it did" {
  set_time_limit(2m)
  var shown = play(:players_try, :canteen, Plan.steady(12)).replay()
  expect shown.peak_moment() == 159
  expect [159, 160].map(moment => figures_at(edit shown, moment)[0]) == [256, 256]
  [_, strength, height, _, charge] = figures_at(edit shown, 159) else panic("there are five")
  expect (strength, height, charge) == (12, 136, 2092)
  flat = [333, 334, 335].map(moment => figures_at(edit shown, moment))
  expect flat.map(figures => (figures[1], figures[4])) == [(12, 4), (4, 0), (0, 0)]
}

// Each bead's place, by its id, and then the platform's.
fn places_in(bath: Bath) -> List<Vec> {
  bath.beads.sorted_by(bead => bead.id).map(center_of) + [vec2(28.0, in_diameters(bath.platform))]
}

test "the bead that moves farthest from moment 9 to 10 goes in four equal steps along one line" {
  set_time_limit(2m)
  var shown = play(:players_try, :canteen, Plan.steady(20)).replay()
  shown.set_slow(true)
  shown.go_to(9)
  var pictures: List<List<Vec>> = [places_in(shown.bath())]
  for _ in 0..4 {
    _ = play_for(edit shown, 1)
    pictures.push(places_in(shown.bath()))
  }

  paths = List.filled_by(600, id => pictures.map(places => places[id]))
  path = paths.max_by(path => (path[4] - path[0]).length()) else panic("there are no beads")
  expect (path[4] - path[0]).length().to_fixed(2) == "0.66"
  for k in 0..4 {
    expect (path[k + 1] - path[k] - (path[4] - path[0]) / 4.0).length() < 0.0002
  }
}

// The steps are seeded and not generated, because each case runs the physics for a whole try.
test "however a moment is reached, it has the try's own beads, gauge and battery" {
  set_time_limit(5m)
  (cup, strength) = each((Cup.imperial, 8), (Cup.celadon, 4), (Cup.kintsugi, 0))
  played = play(:players_try, cup, Plan.steady(strength))
  var shown = played.replay(), rng = random.new(strength)
  for _ in 0..500 {
    match rng.below(6) {
      0 => shown.go_to(rng.below(400) - 20)
      1 => shown.play_or_pause()
      2 => shown.set_slow(rng.below(2) == 0)
      else => for _ in 0..rng.below(40) { shown.step() }
    }

    was = played.moments[shown.moment]
    expect shown.still().bath() == was.rig.bath and shown.still().felt == was.rig.felt
    expect shown.charge() == was.attempt.battery.charge
    if not shown.is_playing { expect shown.bath() == was.rig.bath }
    if shown.is_at_end() { continue }

    // Everything is on its own way to the next moment, to a ten-thousandth of a bead each way.
    (from, to) = (places_in(was.rig.bath), places_in(played.moments[shown.moment + 1].rig.bath))
    for k, at in places_in(shown.bath()) {
      expect (at - from[k].mix(to[k], F64(shown.quarters) / 4.0)).length() < 0.00015
    }
  }
}

test "a row of the tour's can't be replayed" {
  expect Replay.of(play(:tours_try, :canteen, Plan.steady(20)).row()) is none
}
