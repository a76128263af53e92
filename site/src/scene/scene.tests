import ../game/cups { Cup }
import ../game/playing { Played, play, sweep }
import ../rules/plan { Plan }

// The scene as it was at each moment of the try.
fn scenes_of(played: Played) -> List<Scene> {
  var scene = Scene()
  played.moments.map(bench => {
    scene.step(bench)
    scene
  })
}

fn sparks_in(scene: Scene) -> List<Vec2> {
  scene.motes.all.filter(mote => mote.kind == :spark).map(mote => mote.at)
}

test "each moment of a replay is seen just as it was in the try, going either way" {
  set_time_limit(5m)
  (cup, strength, is_stirred) =
    each((Cup.imperial, 8, false), (Cup.imperial, 20, false), (Cup.canteen, 7, true))
  played = play(:players_try, cup, Plan.steady(strength), hand: (edit bench) => {
    if is_stirred { sweep(edit bench) } else { none }
  })

  (scenes, sights) = (scenes_of(played), played.moments.map(sight.of_bench))
  expect sights.count(seen => seen.rod is not none) == if is_stirred { 60 } else { 0 }
  var replay = played.replay(), scene = Scene()
  for moment, seen in sights {
    scene.follow(replay)
    expect sight.of_replay(replay) == seen and scene.charge == scenes[moment].charge
    if replay.is_playing { expect sparks_in(scene) == sparks_in(scenes[moment]) }
    replay.step()
  }

  for moment, seen in reverse sights {
    replay.go_to(moment)
    scene.follow(replay)
    expect sight.of_replay(replay) == seen and scene.charge == scenes[moment].charge
  }
}

test "nothing lingers from the ending, from another moment, or from a replay that's closed" {
  set_time_limit(2m)
  played = play(:players_try, :canteen, Plan.steady(20))
  var replay = played.replay(), scene = copy scenes_of(played)[132]
  expect scene.wreck is not none
  for _ in 0..130 {
    scene.follow(replay)
    replay.step()
  }

  expect scene.wreck is none and not sparks_in(scene).is_empty()
  var closed = copy scene
  closed.step(Bench.for_tour(:canteen, Plan.steady(0)))
  expect closed.motes.all.is_empty()

  // The replay starts afresh, is paused, or jumps.
  match each(none, some(129), some(130), some(60)) {
    some(moment) => replay.go_to(moment)
    none => replay = played.replay()
  }

  var fresh = Scene()
  fresh.follow(replay)
  scene.follow(replay)
  expect scene == fresh and scene.motes.all.is_empty()
}

test "a pause between two moments leaves the same scene as a jump to the first" {
  set_time_limit(2m)
  played = play(:players_try, :canteen, Plan.steady(20))
  moment = each(110, 125)
  var replay = played.replay(), scene = Scene(), jumped = Scene()
  replay.go_to(moment)
  jumped.follow(replay)
  replay.set_slow(true)
  replay.go_to(moment - 2)
  replay.play_or_pause()
  for _ in 0..each(9, 10, 11) {
    replay.step()
    scene.follow(replay)
  }

  expect sight.of_replay(replay) != sight.of_bench(played.moments[moment])
  replay.play_or_pause()
  scene.follow(replay)
  expect sight.of_replay(replay) == sight.of_bench(played.moments[moment]) and scene == jumped
}
