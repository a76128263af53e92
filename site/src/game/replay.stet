// A second look at a row's try, which can be stopped at any moment. It only reads what the row
// kept.
import ../rules/bath { diameter, stop_height }
import ../rules/battery { Strength }
import ../rules/columns { find_bearing }
import ./logbook { Entry }
import ./still { Still }

// At quarter speed, each moment lasts this many ticks.
const slow_ticks = 4

// `force` is in hundredths of the cup's weight, and `height` is in tenths of a bead above the
// stops.
pub data Readout { moment: Size, force: Int, strength: Strength, height: Int, bearing: Int }

// Moment 0 is the playhead setting off, and each other is the end of that tick. `ticks_shown` is
// how long this one has been playing.
pub type Replay {
  pub readonly row: Entry,
  pub readonly moment: Size = 0,
  pub readonly is_playing: Bool = true,
  pub readonly is_slow: Bool = false,
  ticks_shown: Size = 0,
}

// It's none for a row of the tour's, which keeps no stills.
pub fn Replay.of(take row: Entry) -> Replay? {
  if row.stills.is_empty() { none } else { Replay { row } }
}

pub fn Replay.last_moment(self) -> Size { @row.trace.samples.size }

pub fn Replay.is_at_end(self) -> Bool { @moment == @last_moment() }

// Lets one tick of the page's time go by.
pub fn Replay.step(edit self) {
  if not @is_playing { return }
  @ticks_shown += 1
  if @is_slow and @ticks_shown < slow_ticks { return }
  (@moment, @ticks_shown) = (@moment + 1, 0)
  if @moment == @row.trace.samples.size { @is_playing = false }
}

pub fn Replay.play_or_pause(edit self) {
  if @is_at_end() { @moment = 0 }
  @is_playing = not @is_playing
}

pub fn Replay.set_slow(edit self, is_slow: Bool) { @is_slow = is_slow }

// Pauses at this moment, or at the nearest that the try has.
pub fn Replay.go_to(edit self, moment: Int) {
  (@moment, @is_playing, @ticks_shown) = (moment.clamp(0, @last_moment()), false, 0)
}

// The first moment that has the row's peak force.
pub fn Replay.peak_moment(self) -> Size {
  peak = @row.trace.peak()
  for moment in 0..=@last_moment() {
    if @force_at(moment) == peak { return moment }
  }

  panic("the peak isn't in the trace")
}

// As the playhead sets off, the cup is on the hoist and feels only its own weight.
fn Replay.force_at(self, moment: Size) -> Int {
  if moment == 0 { 100 } else { @row.trace.samples[moment - 1].force }
}

pub fn Replay.strength_at(self, moment: Size) -> Strength {
  if moment == 0 { 0 } else { @row.trace.samples[moment - 1].strength }
}

pub fn Replay.still(self) -> read Still { @row.stills[@moment].value }

// What's left in the battery.
pub fn Replay.charge(self) -> Int {
  @row.cup.battery - @row.trace.samples[..@moment].sum(sample => Int(sample.strength))
}

pub fn Replay.readout(self) -> Readout {
  tenth = diameter / 10
  Readout {
    moment: @moment,
    force: @force_at(@moment),
    strength: @strength_at(@moment),
    height: (@still().platform - stop_height + tenth / 2) / tenth,
    bearing: find_bearing(@still().bath()).count(bears => bears),
  }
}
