// Draws the bench or a replay, from back to front. What's kept here is only for show, and neither
// of those reads it.
import browser
import graphics { Frame, RenderPass }
import shading { Camera2d, Vec2, mix, transparent, vec2 }
import ../game/attempt { release_tick }
import ../game/bench { Bench }
import ../game/records { Records }
import ../game/replay { Replay }
import ../physics/oil
import ../physics/rig { in_diameters }
import ../physics/solver { tick_seconds }
import ../rules/battery { Strength, full_strength }
import ./beads
import ./film
import ./glide
import ./instruments
import ./motes { Motes }
import ./platform { Platform }
import ./room
import ./shelves
import ./sight { Sight }
import ./tank { Tank }
import ./weights
import ./wreck { Wreck }

// An F32 would soon be too coarse for the waves, so their clock starts again each hour.
const clock_period = 3600 * 60

// `replayed` is the moment that's on show, if it's a replay's.
pub type Scene {
  tank: Tank = Tank {},
  motes: Motes = Motes(),
  wreck: Wreck? = none,
  slack: F32 = 0,
  charge: F32 = 1,
  ticks: Int = 0,
  replayed: Int? = none,
}

pub fn Scene.new() -> Scene { Scene {} }

// Follows the bench through one tick.
pub fn Scene.step(edit self, bench: Bench) {
  if @replayed is not none { (@replayed, @motes) = (none, Motes()) }
  @ease(bench.strength(), bench.support() is :loose(_))
  @make_waves(bench.rig.platform(), bench.rig.speed, is_mixing: bench.phase is :mixing)
  @follow_cup(bench)
  @motes.step(bench)

  // A fresh battery is seen to fill, but what's spent goes at once.
  cell = bench.attempt.battery
  @charge = min(@charge + 0.04, F32(cell.charge) / F32(cell.capacity))
}

// Catches up with a replay. Unless that's playing on from the last moment shown, the scene is made
// afresh, so that nothing lingers from another.
pub fn Scene.follow(edit self, replay: Replay) {
  if replay.is_playing and @replayed == replay.moment - 1 {
    @ease_into(replay, replay.moment)
    @motes.step_into(replay.still())
  } else if not replay.is_playing or @replayed != replay.moment {
    self = Scene()
    for moment in 1..=replay.moment { @ease_into(replay, moment) }
  }

  @replayed = replay.moment
  @charge = F32(replay.charge()) / F32(replay.row.cup.battery)
}

fn Scene.ease_into(edit self, replay: Replay, moment: Size) {
  taken = replay.row.stills[moment]
  @ease(replay.strength_at(moment), moment >= release_tick)
  @make_waves(in_diameters(taken.platform), taken.speed)
}

// Moves the clock, the magnet's glow and the rope on by one tick.
fn Scene.ease(edit self, strength: Strength, is_loose: Bool) {
  @ticks += 1
  @tank.seconds = F32(F64(@ticks % clock_period) * tick_seconds)
  @tank.field = mix(@tank.field, F32(strength) / F32(full_strength), 0.3)
  @slack = mix(@slack, if is_loose { 1 } else { 0 }, 0.12)
}

fn Scene.make_waves(edit self, height: F64, speed: F64, is_mixing: Bool = false) {
  is_crossing = (height - oil.depth + 0.7).abs() < 0.7
  swell = if is_crossing { min(speed.abs() * 0.008, 0.09) } else if is_mixing { 0.006 } else { 0.0 }

  @tank.slosh = @tank.slosh * 0.98 + F32(swell)
}

// A stiff catch bursts the cup, and the jolt of the stops splits it.
fn Scene.follow_cup(edit self, bench: Bench) {
  if bench.fresh_verdict() is some(:shattered) { @wreck = Wreck(bench.cup(), 16) }
  if bench.fresh_verdict() is some(:bottomed) { @wreck = Wreck(bench.cup(), 3) }
  if edit @wreck is some(broken) {
    if bench.phase is :ended(_) { broken.tumble() } else if broken.mend() { @wreck = none }
  }
}

// The part of the world that a canvas of this size shows.
pub fn camera_for(size: Vec2) -> Camera2d {
  seen = size * max(90 / max(size.x, 1), 80 / max(size.y, 1))
  Camera2d { top_left: vec2(28 - seen.x / 2, seen.y - 13), size: vec2(seen.x, -seen.y) }
}

// The place in the world that a point on the canvas shows.
pub fn place_under(point: Vec2, canvas_size: Vec2) -> Vec2 {
  camera = camera_for(canvas_size)
  camera.top_left + point / canvas_size * camera.size
}

pub fn Scene.draw(
  self,
  canvas: HTMLCanvasElement,
  bench: Bench,
  replay: Replay?,
  records: Records,
) {
  // A frame draws the replay's beads, or else the bench's, and draws them once.
  claim if succeeds { beads.draw.calls.size == 1 }
  claim before beads.draw(_, shown) {
    match replay {
      some(open) if open.quarters == 0 => beads.are_looks_of(shown, open.still().bath())
      some(open) => beads.are_looks_of(
        shown,
        glide.bath_between(open.still(), open.next_still(), open.quarters),
      )
      none => beads.are_looks_of(shown, bench.rig.bath)
    }
  }

  seen = if replay is some(open) { sight.of_replay(open) } else { sight.of_bench(bench) }
  var frame = Frame(canvas)
  camera = camera_for(vec2(F32(frame.width), F32(frame.height)))
  light = frame.render_to_texture(frame.width, frame.height, transparent, (edit pass) => {
    pass.camera = camera
    room.draw(edit pass, @tank.field)
    shelves.draw(edit pass, records)
    @draw_bench(edit pass, seen)
  })

  film.develop(frame, light)
}

fn Scene.draw_bench(self, edit pass: RenderPass, seen: Sight) {
  claim beads.draw.calls.size == 1

  height = F32(seen.platform)
  carrier = Platform { height, slack: @slack, seconds: @tank.seconds }
  @tank.draw_back(edit pass)
  @draw_instruments(edit pass, seen)
  beads.draw(edit pass, seen.looks)
  if seen.rod is some(center) { tank.draw_rod(edit pass, center.to_f32()) }
  @motes.draw(edit pass)
  carrier.draw_back(edit pass, seen.cup)
  if @wreck is some(broken) {
    broken.draw(edit pass, carrier.origin())
  } else {
    carrier.draw_cup(edit pass, seen.cup)
  }

  weights.draw(edit pass, seen.cup, seen.ballast_fall, carrier.origin())
  carrier.draw_front(edit pass)
  @tank.draw_front(edit pass, height)
}

fn Scene.draw_instruments(self, edit pass: RenderPass, seen: Sight) {
  instruments.draw_battery(edit pass, @charge, @tank.field, @tank.seconds)
  instruments.draw_gauge(edit pass, F32(seen.needle), F32(seen.cup.limit) / 100)
}
