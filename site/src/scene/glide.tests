import random
import vectors { vec2 }
import ../game/cups { Cup }
import ../game/playing { play, sweep }
import ../physics/rig { center_of }
import ../rules/columns { find_bearing }
import ../rules/plan { Plan }

// Each bead's place, by its id, and then the platform's.
fn places_in(bath: Bath) -> List<Vec> {
  bath.beads.sorted_by(bead => bead.id).map(center_of) + [vec2(28.0, in_diameters(bath.platform))]
}

// The bath that a frame is claimed to draw.
fn bath_drawn(shown: Replay) -> Bath {
  if shown.quarters == 0 { return shown.still().bath() }
  bath_between(shown.still(), shown.next_still(), shown.quarters)
}

test "the bead that moves farthest from moment 9 to 10 goes in four equal steps along one line" {
  set_time_limit(2m)
  var shown = play(:players_try, :canteen, Plan.steady(20)).replay()
  shown.set_slow(true)
  shown.go_to(9)
  shown.play_or_pause()
  var pictures: List<List<Vec>> = [places_in(bath_drawn(shown))]
  for _ in 0..4 {
    shown.step()
    pictures.push(places_in(bath_drawn(shown)))
  }

  paths = List.filled_by(600, id => pictures.map(places => places[id]))
  path = paths.max_by(path => (path[4] - path[0]).length()) else panic("there are no beads")
  expect (path[4] - path[0]).length().to_fixed(2) == "0.66"
  for k in 0..4 {
    expect (path[k + 1] - path[k] - (path[4] - path[0]) / 4.0).length() < 0.0002
  }
}

// The steps are seeded and not generated, because each case runs the physics for a whole try.
test "however a moment is reached, it has the try's own beads, gauge and battery" {
  set_time_limit(5m)
  (cup, strength) = each((Cup.imperial, 8), (Cup.celadon, 4), (Cup.kintsugi, 0))
  played = play(:players_try, cup, Plan.steady(strength))
  var shown = played.replay(), rng = random.new(strength)
  for _ in 0..500 {
    match rng.below(6) {
      0 => shown.go_to(rng.below(400) - 20)
      1 => shown.play_or_pause()
      2 => shown.set_slow(rng.below(2) == 0)
      else => for _ in 0..rng.below(40) { shown.step() }
    }

    was = played.moments[shown.moment]
    expect shown.still().bath() == was.rig.bath and shown.still().felt == was.rig.felt
    expect shown.charge() == was.attempt.battery.charge
    if not shown.is_playing { expect sight.of_replay(shown) == sight.of_bench(was) }
    if shown.is_at_end() { continue }

    // Everything is on its own way to the next moment, to a ten-thousandth of a bead each way.
    (from, to) = (places_in(was.rig.bath), places_in(played.moments[shown.moment + 1].rig.bath))
    for k, at in places_in(bath_drawn(shown)) {
      expect (at - from[k].mix(to[k], F64(shown.quarters) / 4.0)).length() < 0.00015
    }
  }
}

// Plays from this moment at quarter speed, and returns what's seen after each tick.
fn glide_from(edit replay: Replay, moment: Int, ticks: Size) -> List<Sight> {
  replay.set_slow(true)
  replay.go_to(moment)
  replay.play_or_pause()
  List.filled_by(ticks, _ => {
    replay.step()
    sight.of_replay(replay)
  })
}

test "the platform glides from one moment to the next" {
  set_time_limit(2m)
  var replay = play(:players_try, :canteen, Plan.steady(20)).replay()
  expect glide_from(edit replay, 110, 4).map(seen => (seen.platform - 14.0).to_fixed(2))
    == ["18.63", "18.60", "18.56", "18.53"]
}

test "a column that parts or meets between two moments is gold only while it's seen to touch" {
  set_time_limit(2m)
  var replay = play(:players_try, :canteen, Plan.steady(8)).replay()
  var changes = 0
  for moment in 170..190 {
    marks = glide_from(edit replay, moment, 2)[1].looks.map(look => look.is_bearing)
    expect marks == find_bearing(bath_drawn(replay))
    if marks.count(bears => bears) != replay.readout().bearing { changes += 1 }
  }

  expect changes > 10
}

test "the gauge's needle glides, even to its stop when the platform hits bottom" {
  set_time_limit(2m)
  var shattered = play(:players_try, :canteen, Plan.steady(20)).replay()
  expect glide_from(edit shattered, 31, 2)[1].needle.to_fixed(2) == "0.87"
  expect shattered.readout().force == 91

  // The force goes from 0.90 to 12.84, and the needle stops at 3.1.
  var bottomed = play(:players_try, :canteen, Plan.steady(0)).replay()
  expect glide_from(edit bottomed, 208, 4).map(seen => seen.needle.to_fixed(2))
    == ["1.45", "2.00", "2.55", "3.10"]
  expect bottomed.still().felt.to_fixed(2) == "12.84"
}

fn falls_in(sights: [Sight]) -> List<Text> {
  sights.map(seen => seen.ballast_fall?.to_fixed(2) else "gone")
}

test "the late weights glide down, and stay on the platform once they've landed" {
  set_time_limit(2m)
  var replay = play(:players_try, :imperial, Plan.steady(8)).replay()
  falls = falls_in(glide_from(edit replay, 234, 8))
  expect [falls[3], falls[5], falls[7]] == ["4.50", "4.05", "3.60"]
  landing = falls_in(glide_from(edit replay, 239, 6))
  expect [landing[1], landing[3], landing[5]] == ["0.45", "0.00", "0.00"]
}

test "late weights that are called off stay where they were until the last moment" {
  set_time_limit(2m)
  played = play(:players_try, :imperial, Plan.steady(0))
  var replay = played.replay()
  glided = glide_from(edit replay, 208, 4)
  heights = ([sight.of_bench(played.moments[208])] + glided).map(seen => {
    seen.ballast_fall.map(fall => (seen.platform + F64(fall)).to_fixed(3)) else "gone"
  })

  expect heights == ["43.017", "43.017", "43.017", "43.017", "gone"]
}

test "the rod comes at its first moment, glides, and stays still through its last" {
  set_time_limit(2m)
  played = play(:players_try, :canteen, Plan.steady(7), hand: sweep)
  var replay = played.replay()

  // It's there from moment 141 to 200, and the glass holds it back until 143.
  rods = glide_from(edit replay, 140, 61 * 4).map(seen => seen.rod)
  expect rods[..3].all(rod => rod is none) and rods[243] is none
  expect rods[239..243].all(rod => rod == played.moments[200].rod)
  places = rods.filter_map(rod => rod)
  expect places.size == 240
  for moment in 0..59 {
    (from, to) = (places[moment * 4], places[moment * 4 + 4])
    expect some(from) == played.moments[141 + moment].rod and (from != to) == (moment >= 2)
    for k in moment * 4..moment * 4 + 4 {
      expect (places[k + 1] - places[k] - (to - from) / 4.0).length() < 1e-9
    }
  }
}
