// The record of one try, and the verdict on it.
import fields { Fields }
import ./bath { Height, stop_height }
import ./battery { Strength }
import ./plan { Plan, tick_count, ticks_per_slot }

// One tick. `force` is what the cup felt, in hundredths of its own weight.
pub data Sample { strength: Strength, force: Int, platform: Height }

pub type Verdict = caught | shattered | bottomed
pub Verdict is Fields

// `limit` is the greatest force that the cup survives.
pub type Trace { pub readonly limit: Int, pub readonly samples: List<Sample> = [] }
  claim @samples.size <= tick_count
  // A try ends at its first mishap.
  claim every tick in 0..@samples.size - 1 { is_safe(@samples[tick], @limit) }

spec fn is_safe(sample: Sample, limit: Int) -> Bool {
  sample.force <= limit and sample.platform > stop_height
}

// In every tick the magnet had its bar's strength, or else all that was left in the battery.
pub spec fn is_played_from(samples: [Sample], plan: Plan, capacity: Int) -> Bool {
  every tick in 0..samples.size {
    samples[tick].strength == min(
      plan.strengths[tick / ticks_per_slot],
      capacity - samples[..tick].sum(sample => Int(sample.strength)),
    )
  }
}

pub fn Trace.new(limit: Int) -> Trace { Trace { limit } }

pub fn Trace.record(edit self, sample: Sample) {
  require @verdict() is none
  claim @samples == old @samples + [sample] and @limit == old @limit

  @samples.push(sample)
}

// It's none while the try is still going on.
pub fn Trace.verdict(self) -> Verdict? {
  spec is_unharmed = every sample in @samples { is_safe(sample, @limit) }
  spec hit_bottom = any sample in @samples { sample.platform == stop_height }
  claim (result is some(:caught)) == (is_unharmed and @samples.size == tick_count)
  claim (result is some(:bottomed)) == hit_bottom
  claim (result is some(:shattered))
    == (not hit_bottom and any sample in @samples { sample.force > @limit })

  last = try @samples.last()
  if last.platform == stop_height { return :bottomed }
  if last.force > @limit { return :shattered }
  if @samples.size == tick_count { :caught } else { none }
}

pub fn Trace.peak(self) -> Int {
  claim every sample in @samples { sample.force <= result }
  claim @samples.is_empty() or any sample in @samples { sample.force == result }

  @samples.map(sample => sample.force).max() else 0
}
