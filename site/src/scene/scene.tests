import ../game/cups { Cup }
import ../game/playing { Played, play }
import ../physics/iron { Vec }
import ../rules/columns { find_bearing }
import ../rules/plan { Plan }

// The rod sweeps through the bath for a second from bar 15.
fn sweep(edit bench: Bench) -> Vec? {
  swept = bench.attempt.ticks() - 140
  if 0 <= swept < 60 { Vec { x: F64(swept), y: 12.0 } } else { none }
}

// The scene as it was at each moment of the try.
fn scenes_of(played: Played) -> List<Scene> {
  var scene = Scene()
  played.moments.map(bench => {
    scene.step(bench)
    scene
  })
}

fn sparks_in(scene: Scene) -> List<Vec2> {
  scene.motes.all.filter(mote => mote.kind == :spark).map(mote => mote.at)
}

test "each moment of a replay is seen just as it was in the try, going either way" {
  set_time_limit(5m)
  (cup, strength, is_stirred) =
    each((Cup.imperial, 8, false), (Cup.imperial, 20, false), (Cup.canteen, 7, true))
  played = play(:players_try, cup, Plan.steady(strength), hand: (edit bench) => {
    if is_stirred { sweep(edit bench) } else { none }
  })

  (scenes, sights) = (scenes_of(played), played.moments.map(sight.of_bench))
  expect sights.count(seen => seen.rod is not none) == if is_stirred { 60 } else { 0 }
  var replay = played.replay(), scene = Scene()
  for moment, seen in sights {
    scene.follow(replay)
    expect sight.of_replay(replay) == seen and scene.charge == scenes[moment].charge
    if replay.is_playing { expect sparks_in(scene) == sparks_in(scenes[moment]) }
    replay.step()
  }

  for moment, seen in reverse sights {
    replay.go_to(moment)
    scene.follow(replay)
    expect sight.of_replay(replay) == seen and scene.charge == scenes[moment].charge
  }
}

test "nothing lingers from the ending, from another moment, or from a replay that's closed" {
  set_time_limit(2m)
  played = play(:players_try, :canteen, Plan.steady(20))
  var replay = played.replay(), scene = copy scenes_of(played)[132]
  expect scene.wreck is not none
  for _ in 0..130 {
    scene.follow(replay)
    replay.step()
  }

  expect scene.wreck is none and not sparks_in(scene).is_empty()
  var closed = copy scene
  closed.step(Bench.for_tour(:canteen, Plan.steady(0)))
  expect closed.motes.all.is_empty()

  // The replay starts afresh, is paused, or jumps.
  match each(none, some(129), some(130), some(60)) {
    some(moment) => replay.go_to(moment)
    none => replay = played.replay()
  }

  var fresh = Scene()
  fresh.follow(replay)
  scene.follow(replay)
  expect scene == fresh and scene.motes.all.is_empty()
}

// ## Gliding

// Plays from this moment at quarter speed, and returns what's seen after each tick.
fn glide_from(edit replay: Replay, moment: Int, ticks: Size) -> List<Sight> {
  replay.set_slow(true)
  replay.go_to(moment)
  replay.play_or_pause()
  List.filled_by(ticks, _ => {
    replay.step()
    sight.of_replay(replay)
  })
}

test "the platform glides from one moment to the next" {
  set_time_limit(2m)
  var replay = play(:players_try, :canteen, Plan.steady(20)).replay()
  expect glide_from(edit replay, 110, 4).map(seen => (seen.platform - 14.0).to_fixed(2))
    == ["18.63", "18.60", "18.56", "18.53"]
}

test "a pause between two moments leaves the same scene as a jump to the first" {
  set_time_limit(2m)
  played = play(:players_try, :canteen, Plan.steady(20))
  moment = each(110, 125)
  var replay = played.replay(), scene = Scene(), jumped = Scene()
  replay.go_to(moment)
  jumped.follow(replay)
  _ = glide_from(edit replay, moment - 2, 0)
  for _ in 0..each(9, 10, 11) {
    replay.step()
    scene.follow(replay)
  }

  expect sight.of_replay(replay) != sight.of_bench(played.moments[moment])
  replay.play_or_pause()
  scene.follow(replay)
  expect sight.of_replay(replay) == sight.of_bench(played.moments[moment]) and scene == jumped
}

test "a column that parts or meets between two moments is gold only while it's seen to touch" {
  set_time_limit(2m)
  var replay = play(:players_try, :canteen, Plan.steady(8)).replay()
  var changes = 0
  for moment in 170..190 {
    marks = glide_from(edit replay, moment, 2)[1].looks.map(look => look.is_bearing)
    expect marks == find_bearing(replay.bath())
    if marks.count(bears => bears) != replay.readout().bearing { changes += 1 }
  }

  expect changes > 10
}

test "the gauge's needle glides, even to its stop when the platform hits bottom" {
  set_time_limit(2m)
  var shattered = play(:players_try, :canteen, Plan.steady(20)).replay()
  expect glide_from(edit shattered, 31, 2)[1].felt.to_fixed(2) == "0.87"
  expect shattered.readout().force == 91

  // The force goes from 0.90 to 12.84, and the needle stops at 3.1.
  var bottomed = play(:players_try, :canteen, Plan.steady(0)).replay()
  expect glide_from(edit bottomed, 208, 4).map(seen => seen.felt.to_fixed(2))
    == ["1.45", "2.00", "2.55", "12.84"]
}

fn falls_in(sights: [Sight]) -> List<Text> {
  sights.map(seen => seen.ballast_fall?.to_fixed(2) else "gone")
}

test "the late weights glide down, and stay on the platform once they've landed" {
  set_time_limit(2m)
  var replay = play(:players_try, :imperial, Plan.steady(8)).replay()
  falls = falls_in(glide_from(edit replay, 234, 8))
  expect [falls[3], falls[5], falls[7]] == ["4.50", "4.05", "3.60"]
  landing = falls_in(glide_from(edit replay, 239, 6))
  expect [landing[1], landing[3], landing[5]] == ["0.45", "0.00", "0.00"]
}

test "late weights that are called off stay where they were until the last moment" {
  set_time_limit(2m)
  played = play(:players_try, :imperial, Plan.steady(0))
  var replay = played.replay()
  glided = glide_from(edit replay, 208, 4)
  heights = ([sight.of_bench(played.moments[208])] + glided).map(seen => {
    seen.ballast_fall.map(fall => (seen.platform + F64(fall)).to_fixed(3)) else "gone"
  })

  expect heights == ["43.017", "43.017", "43.017", "43.017", "gone"]
}

test "the rod comes at its first moment, glides, and stays still through its last" {
  set_time_limit(2m)
  played = play(:players_try, :canteen, Plan.steady(7), hand: sweep)
  var replay = played.replay()

  // It's there from moment 141 to 200, and the glass holds it back until 143.
  rods = glide_from(edit replay, 140, 61 * 4).map(seen => seen.rod)
  expect rods[..3].all(rod => rod is none) and rods[243] is none
  expect rods[239..243].all(rod => rod == played.moments[200].rod)
  places = rods.filter_map(rod => rod)
  expect places.size == 240
  for moment in 0..59 {
    (from, to) = (places[moment * 4], places[moment * 4 + 4])
    expect some(from) == played.moments[141 + moment].rod and (from != to) == (moment >= 2)
    for k in moment * 4..moment * 4 + 4 {
      expect (places[k + 1] - places[k] - (to - from) / 4.0).length() < 1e-9
    }
  }
}
