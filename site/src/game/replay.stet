// A second look at a row's try, which can be stopped at any moment. It only reads what the row
// kept.
import ../rules/bath { diameter, stop_height }
import ../rules/battery { Strength }
import ../rules/columns { find_bearing }
import ./attempt { Attempt }
import ./logbook { Entry }
import ./still { Still }

// `force` is in hundredths of the cup's weight, and `height` is in tenths of a bead above the
// stops.
pub data Readout { moment: Size, force: Int, strength: Strength, height: Int, bearing: Int }

// How far it is from one moment toward the next.
pub type Quarters = Int where 0 <= it < 4

// Moment 0 is the playhead setting off, and each other is the end of that tick. `moment` is the
// last one reached, and `quarters` is how far it has gone toward the next.
pub type Replay {
  pub readonly row: Entry,
  pub readonly moment: Size = 0,
  pub readonly is_playing: Bool = true,
  pub readonly is_slow: Bool = false,
  pub readonly quarters: Quarters = 0,
}
  // It's always at one of its row's moments, and pauses at the last.
  claim @row.stills.size == @row.trace.samples.size + 1 and @moment <= @row.trace.samples.size
  claim not (@is_playing and @moment == @row.trace.samples.size)
  // It's never paused between two moments.
  claim @is_playing or @quarters == 0
  // No control changes what there is to see.
  claim every method { identical(@row, old @row) }

// Only the player's tries can be replayed.
pub fn Replay.of(take row: Entry) -> Replay? {
  claim match result {
    some(opened) =>
      identical(opened.row, row) and opened.moment == 0 and opened.is_playing and not opened.is_slow
    none => row.kind != :players_try and row.stills.is_empty()
  }

  if row.kind == :players_try { Replay { row } } else { none }
}

pub fn Replay.last_moment(self) -> Size { @row.trace.samples.size }

pub fn Replay.is_at_end(self) -> Bool { @moment == @last_moment() }

// Lets one tick of the page's time go by.
pub fn Replay.step(edit self) {
  // It goes on by a quarter of a moment, or at full speed to the next whole one.
  claim 4 * @moment + @quarters
    == if not old @is_playing {
      4 * old @moment
    } else if old @is_slow {
      4 * old @moment + old @quarters + 1
    } else {
      4 * (old @moment + 1)
    }

  if not @is_playing { return }
  if @is_slow and @quarters < 3 {
    @quarters += 1
    return
  }

  (@moment, @quarters) = (@moment + 1, 0)
  if @moment == @row.trace.samples.size { @is_playing = false }
}

pub fn Replay.play_or_pause(edit self) {
  claim if old @is_playing { not @is_playing and @moment == old @moment }

  if @is_at_end() { @moment = 0 }
  (@is_playing, @quarters) = (not @is_playing, 0)
}

pub fn Replay.set_slow(edit self, is_slow: Bool) { @is_slow = is_slow }

// Pauses at this moment, or at the nearest that the try has.
pub fn Replay.go_to(edit self, moment: Int) {
  claim not @is_playing and @moment == max(0, min(moment, @row.trace.samples.size))

  (@moment, @is_playing, @quarters) = (moment.clamp(0, @last_moment()), false, 0)
}

// The first moment that has the row's peak force.
pub fn Replay.peak_moment(self) -> Size {
  claim result <= @last_moment() and @force_at(result) == @row.trace.peak()
  claim every earlier in 0..result { @force_at(earlier) != @row.trace.peak() }

  peak = @row.trace.peak()
  for moment in 0..=@last_moment() {
    if @force_at(moment) == peak { return moment }
  }

  panic("the peak isn't in the trace")
}

// As the playhead sets off, the cup is on the hoist and feels only its own weight.
fn Replay.force_at(self, moment: Size) -> Int {
  if moment == 0 { 100 } else { @row.trace.samples[moment - 1].force }
}

pub fn Replay.strength_at(self, moment: Size) -> Strength {
  if moment == 0 { 0 } else { @row.trace.samples[moment - 1].strength }
}

pub fn Replay.still(self) -> read Still {
  claim identical(result, @row.stills[@moment].value)

  @row.stills[@moment].value
}

// The still that it's gliding toward.
pub fn Replay.next_still(self) -> read Still {
  require @quarters > 0
  claim identical(result, @row.stills[@moment + 1].value)

  @row.stills[@moment + 1].value
}

// What's left in the battery.
pub fn Replay.charge(self) -> Int {
  @row.cup.battery - @row.trace.samples[..@moment].sum(sample => Int(sample.strength))
}

pub fn Replay.readout(self) -> Readout {
  // After moment 0, it has the figures of the tick that has just ended. The stops are at 140,000,
  // and a tenth of a bead is 1,000.
  claim result.moment == @moment
  claim if @moment == 0 {
    result.force == 100 and result.strength == 0
  } else {
    sample = @row.trace.samples[@moment - 1]
    result.force == sample.force
      and result.strength == sample.strength
      and (140_000 + 1000 * result.height - sample.platform).abs() <= 500
  }

  tenth = diameter / 10
  Readout {
    moment: @moment,
    force: @force_at(@moment),
    strength: @strength_at(@moment),
    height: (@still().platform - stop_height + tenth / 2) / tenth,
    bearing: find_bearing(@still().bath()).count(bears => bears),
  }
}

// `attempt` is the row's try as it stood at the replay's moment.
pub proof fn the_battery_is_what_the_try_had_left(replay: Replay, attempt: Attempt) {
  require attempt.cup == replay.row.cup
  require attempt.trace.samples == replay.row.trace.samples[..replay.moment]
  claim replay.charge() == attempt.battery.charge
}
