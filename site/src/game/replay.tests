import ../rules/plan { Plan }
import ./playing { play }

// The force, the magnet, the height, the beads that bear weight and the battery.
fn figures_at(edit shown: Replay, moment: Int) -> List<Int> {
  shown.go_to(moment)
  readout = shown.readout()
  [readout.force, readout.strength, readout.height, readout.bearing, shown.charge()]
}

test "a replay plays a moment a tick, or one in four, and pauses at the last" {
  set_time_limit(2m)
  var shown = play(:players_try, :canteen, Plan.steady(20)).replay()
  for _ in 0..131 { shown.step() }
  expect shown.moment == 131 and shown.is_playing
  for _ in 0..5 { shown.step() }
  expect shown.moment == 132 and not shown.is_playing

  shown.set_slow(true)
  shown.play_or_pause()
  expect shown.moment == 0 and shown.is_playing
  for _ in 0..240 { shown.step() }
  expect shown.moment == 60
  shown.play_or_pause()
  for _ in 0..8 { shown.step() }
  expect shown.moment == 60 and not shown.is_playing
}

// Plays on for this many ticks, and returns the moment and its quarters after each.
fn play_for(edit shown: Replay, ticks: Size) -> List<(Int, Int)> {
  if not shown.is_playing { shown.play_or_pause() }
  List.filled_by(ticks, _ => {
    shown.step()
    (Int(shown.moment), Int(shown.quarters))
  })
}

test "between two moments, a pause goes back to the last, and full speed goes on to the next" {
  set_time_limit(2m)
  var shown = play(:players_try, :canteen, Plan.steady(20)).replay()
  shown.set_slow(true)
  shown.go_to(110)
  expect play_for(edit shown, 2) == [(110, 1), (110, 2)]
  shown.play_or_pause()
  expect (shown.moment, shown.quarters) == (110, 0)
  expect play_for(edit shown, 5) == [(110, 1), (110, 2), (110, 3), (111, 0), (111, 1)]

  shown.go_to(31)
  expect play_for(edit shown, 1) == [(31, 1)]
  shown.set_slow(true)
  expect play_for(edit shown, 1) == [(31, 2)]
  shown.set_slow(false)
  expect shown.quarters == 2 and play_for(edit shown, 2) == [(32, 0), (33, 0)]

  shown.set_slow(true)
  shown.go_to(131)
  expect play_for(edit shown, 5) == [(131, 1), (131, 2), (131, 3), (132, 0), (132, 0)]
  expect not shown.is_playing
}

test "a shattered cup's figures, at its first and last moments and beyond them" {
  set_time_limit(2m)
  var shown = play(:players_try, :canteen, Plan.steady(20)).replay()
  expect [132, 133].all(moment => figures_at(edit shown, moment) == [266, 20, 159, 294, 1360])
  expect figures_at(edit shown, 120) == [54, 20, 173, 157, 1600]
  expect [0, -1].all(moment => figures_at(edit shown, moment) == [100, 0, 240, 0, 4000])
}

test "the peak is the first of two equal moments, and a battery runs flat when it did" {
  set_time_limit(2m)
  var shown = play(:players_try, :canteen, Plan.steady(12)).replay()
  expect shown.peak_moment() == 159
  expect [159, 160].map(moment => figures_at(edit shown, moment)[0]) == [256, 256]
  [_, strength, height, _, charge] = figures_at(edit shown, 159) else panic("there are five")
  expect (strength, height, charge) == (12, 136, 2092)
  flat = [333, 334, 335].map(moment => figures_at(edit shown, moment))
  expect flat.map(figures => (figures[1], figures[4])) == [(12, 4), (4, 0), (0, 0)]
}

test "a row of the tour's can't be replayed" {
  expect Replay.of(play(:tours_try, :canteen, Plan.steady(20)).row()) is none
}
