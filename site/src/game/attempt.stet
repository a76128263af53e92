// One run through the drawing, which is the only way that the magnet is ever switched on.
import ../physics/iron { Grain, Vec }
import ../physics/oil
import ../physics/rig { Rig }
import ../physics/solver { Drive, Support, is_field_of }
import ../rules/battery { Battery }
import ../rules/plan { Plan, asking_only_grows, slot_count, tick_count, ticks_per_slot }
import ../rules/trace { Sample, Trace, is_played_from }
import ./cups { Cup }
import ./snaps { SnapFinder }
import ./still { Still }

// The hoist lets go at this tick, so the magnet has a head start.
pub const release_tick = 30

// The cup is dropped by the player or by the tour. In a rehearsal, the magnet follows the drawing
// but the hoist never lets go.
pub type Kind = players_try | tours_try | rehearsal

// `plan` has each bar as it was when the playhead entered it, and those ahead as they last stood.
// It's stirred if the rod has been in the oil at any of its ticks. `stills` has each moment so far:
// the playhead setting off, and the end of each tick.
pub type Attempt {
  pub readonly cup: Cup,
  pub readonly kind: Kind,
  pub readonly is_stirred: Bool = false,
  pub readonly battery: Battery,
  pub readonly trace: Trace,
  pub readonly plan: Plan = Plan.steady(0),
  pub readonly stills: List<Frozen<Still>> = [],
  snap_finder: SnapFinder = SnapFinder(),
}
  // The battery has paid for exactly what the magnet has done.
  claim @battery.spent == @trace.samples.sum(sample => Int(sample.strength))
  claim is_played_from(@trace.samples, @plan, @cup.battery)
  // The try is held to its own cup's terms.
  claim @battery.capacity == @cup.battery
  claim @trace.limit == @cup.limit
  // A rehearsal or the tour's try never turns into the player's.
  claim every method { @cup == old @cup and @kind == old @kind }
  // Nothing before the playhead sets off counts as stirring, and no stirring is forgotten.
  claim not (@is_stirred and @trace.samples.is_empty())
  claim every method { @is_stirred or not old @is_stirred }
  // A try of the player's keeps a still of each moment once it has set off, and nothing else does.
  claim if @kind == :players_try {
    are_stills_of(@stills, @trace.samples) or (@stills.is_empty() and @trace.samples.is_empty())
  } else {
    @stills.is_empty()
  }

// There's a still for each moment, with the platform where the trace has it.
pub spec fn are_stills_of(stills: [Frozen<Still>], samples: [Sample]) -> Bool {
  stills.size == samples.size + 1
    and every tick, sample in samples { stills[tick + 1].platform == sample.platform }
}

fn fresh(cup: Cup, kind: Kind) -> Attempt {
  claim result.cup == cup and result.kind == kind
  claim result.trace.samples.is_empty() and result.battery.charge == cup.battery

  Attempt { cup, kind, battery: Battery(cup.battery), trace: Trace(cup.limit) }
}

// Each kind has a function of its own, so that app.stet can claim who begins the player's tries.
pub fn Attempt.by_player(cup: Cup) -> Attempt {
  claim result.cup == cup and result.kind == :players_try and result.trace.samples.is_empty()

  fresh(cup, :players_try)
}

pub fn Attempt.by_tour(cup: Cup) -> Attempt {
  claim result.cup == cup and result.kind == :tours_try and result.trace.samples.is_empty()

  fresh(cup, :tours_try)
}

pub fn Attempt.rehearsal(cup: Cup) -> Attempt {
  claim result.cup == cup and result.kind == :rehearsal and result.trace.samples.is_empty()

  fresh(cup, :rehearsal)
}

pub fn Attempt.ticks(self) -> Size { @trace.samples.size }

// The bar that the playhead is in, which it enters as soon as the one before has been played.
pub fn Attempt.playing_slot(self) -> Size { @ticks() / ticks_per_slot }

// A try of the player's keeps moment 0 here, so it has to set off before its first step.
pub fn Attempt.set_off(edit self, rig: Rig, rod: Vec?) {
  require @trace.samples.is_empty()
  claim if @kind == :players_try { @stills.size == 1 and @stills[0].shows(rig, rod) }

  if @kind == :players_try { @stills = [Frozen.of(Still(rig, rod))] }
}

// `drawing` is what's on the chart now.
pub fn Attempt.step(edit self, edit rig: Rig, drawing: Plan, rod: Vec? = none) {
  require @trace.verdict() is none
  require @kind != :players_try or @stills.size == @ticks() + 1

  // Once the playhead has set off, only the bars that begin ahead of it follow the chart.
  claim every slot in 0..slot_count {
    if old @ticks() == 0 or slot * ticks_per_slot > old @ticks() {
      @plan.strengths[slot] == drawing.strengths[slot]
    } else {
      @plan.strengths[slot] == (old @plan).strengths[slot]
    }
  }

  // The beads feel the strength that was just paid for, and for one tick only.
  claim before Rig.step(_, drive) { last Battery.pay(_, _) returned drive.strength }
  claim before Grain.magnetize(_, field) {
    last Battery.pay(_, _) returned paid and is_field_of(field, paid)
  }

  claim Rig.step.calls.size == 1
  claim @battery.spent
    == old @battery.spent + min(@plan.strength_at(old @ticks()), old @battery.charge)

  // One tick of the rod stirs a try, and the beads of one that isn't stirred never meet it.
  claim @is_stirred == (old @is_stirred or rod is not none)
  claim before Rig.step(_, drive) { (drive.rod is none) == (rod is none) and drive.churn == 0.0 }

  // The trace gains one sample, which is read from the rig as this tick has left it.
  claim @trace.samples.last() is some(sample)
    and @trace.samples == old @trace.samples + [sample]
    and is_reading_of(sample, rig)

  // A try of the player's gains a still of this tick's end, and the others stay as they were.
  claim if @kind == :players_try {
    @stills.last() is some(taken)
      and identical(@stills, old @stills + [taken])
      and taken.shows(rig, rod)
  }

  // The cup is let go after half a second, with its own mass, but never in a rehearsal.
  claim before Rig.step(_, drive) {
    match drive.support {
      :hoisted(height) =>
        (old @kind == :rehearsal or old @ticks() < 30) and height == start_height(old @cup)
      :loose(mass) =>
        old @kind != :rehearsal and old @ticks() >= 30 and mass == (old @cup).mass_at(old @ticks())
    }
  }

  entered = if @ticks() == 0 { 0 } else { @playing_slot() + 1 }
  @plan = @plan.continued_by(drawing, entered)
  support = @support()
  strength = @battery.pay(@plan.strength_at(@ticks()))
  rig.step(Drive { strength, support, rod })
  force = (rig.felt * 100.0).round().to_int_clamped()
  @trace.record(Sample { strength, force, platform: rig.bath.platform })
  if rod is not none { @is_stirred = true }
  if @kind == :players_try {
    @stills.push(Frozen.of(Still(rig, rod, snaps: @snap_finder.step(rig, strength > 0))))
  }
}

// The force is to the nearest hundredth. One too great to count is still over every cup's limit.
spec fn is_reading_of(sample: Sample, rig: Rig) -> Bool {
  sample.platform == rig.bath.platform
    and (if rig.felt.abs() <= 1e6 { (F64(sample.force) - rig.felt * 100.0).abs() <= 0.501 })
    and if rig.felt > 1e6 { sample.force > 1000 }
}

pub fn Attempt.support(self) -> Support {
  if @kind == :rehearsal or @ticks() < release_tick {
    :hoisted(start_height(@cup))
  } else {
    :loose(@cup.mass_at(@ticks()))
  }
}

pub fn start_height(cup: Cup) -> F64 { oil.depth + cup.drop }

// When the platform meets the oil.
pub fn splash_tick(cup: Cup) -> Int {
  release_tick + ((2.0 * cup.drop / solver.gravity).sqrt() / solver.tick_seconds).to_int_clamped()
}

// ## The panel's figures come true

// A try that lasts the six seconds spends what its drawing costs, or else the whole battery. One
// that ends sooner never spends more.
pub proof fn a_try_spends_what_its_drawing_costs(attempt: Attempt) {
  spec due = min(attempt.plan.cost(), attempt.cup.battery)
  claim attempt.battery.spent <= due
  claim if attempt.ticks() == tick_count { attempt.battery.spent == due }

  // What's been spent is what's been asked so far, which is at most the whole cost.
  spending_follows_drawing(attempt, attempt.ticks())
  asking_only_grows(attempt.plan, attempt.ticks(), tick_count)
}

// The magnet has its bar's strength until the tick at which the drawing is said to run flat. It
// falls short in that one, and is off from then on.
pub proof fn a_try_runs_flat_when_its_drawing_says(attempt: Attempt, tick: Size) {
  require tick < attempt.ticks()

  spec given = attempt.trace.samples[tick].strength
  spec wanted = attempt.plan.strengths[tick / 10]
  spec flat_at = attempt.plan.runs_flat_at(attempt.cup.battery) else tick_count
  claim if tick < flat_at {
    given == wanted
  } else if tick == flat_at {
    given < wanted
  } else {
    given == 0
  }

  spending_follows_drawing(attempt, tick)
  if tick < flat_at { asking_only_grows(attempt.plan, tick + 1, flat_at) }

  // Once the drawing has asked for more than the battery holds, it always has.
  if tick > flat_at { asking_only_grows(attempt.plan, flat_at + 1, tick) }
}

proof fn spending_follows_drawing(attempt: Attempt, ticks: Int) {
  require 0 <= ticks <= attempt.trace.samples.size
  claim attempt.trace.samples[..ticks].sum(sample => Int(sample.strength))
    == min(attempt.plan.asked_before(ticks), attempt.cup.battery)
  decreases ticks

  if ticks > 0 { spending_follows_drawing(attempt, ticks - 1) }
}
