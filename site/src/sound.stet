// The magnet's hum, and the sound of each ending. It's silent until the player switches it on.
import browser
import ./game/bench { Bench }
import ./rules/trace { Verdict }

data Speaker { context: AudioContext, hum: GainNode }

pub var is_on = false

// A browser allows sound only after a click or a key press, so this is made when it's first wanted.
var speaker: Speaker? = none

pub fn toggle() {
  @is_on = not @is_on
  if @speaker is not none or not window.supports("AudioContext") { return }
  context = AudioContext()
  coil = OscillatorNode(context, frequency: 98.0, type: :triangle)
  hum = GainNode(context, gain: 0.0)
  coil.connect(hum)
  hum.connect(context.destination)
  coil.start()
  @speaker = Speaker { context, hum }
}

// Follows the bench through one tick.
pub fn follow(bench: Bench) {
  if not @is_on { return }
  playing = @speaker else return
  now = playing.context.current_time

  // The hum dies away unless another tick renews it, so a hidden tab falls silent.
  playing.hum.gain.cancel_scheduled_values(now)
  playing.hum.gain.set_target_at_time(F64(bench.strength()) * 0.006, now, 0.04)
  playing.hum.gain.set_target_at_time(0.0, now + 0.2, 0.04)
  if bench.fresh_verdict() is some(verdict) {
    for k, frequency in notes(verdict) { ring(playing.context, frequency, now + F64(k) * 0.06) }
  }
}

fn notes(verdict: Verdict) -> List<F64> {
  match verdict {
    :caught => [523.0, 659.0, 784.0, 1047.0]
    :shattered => [3100.0, 4370.0, 2630.0, 5210.0, 3590.0, 4810.0]
    :bottomed => [82.0, 61.0, 2630.0]
  }
}

fn ring(context: AudioContext, frequency: F64, start: F64) {
  tone = OscillatorNode(context, frequency: frequency, type: :triangle)
  volume = GainNode(context)

  // Low notes have to be louder to be heard, and they ring for longer.
  end = start + min(700.0 / frequency, 1.0)
  volume.gain.set_value_at_time(2.5 / frequency.sqrt(), start)
  volume.gain.exponential_ramp_to_value_at_time(0.001, end)
  tone.connect(volume)
  volume.connect(context.destination)
  tone.start(start)
  tone.stop(end)
}
