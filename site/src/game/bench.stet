// The round of play: run the drawing, show how it ended, mix the bath, and run it again.
import ../physics/iron { Grain, Vec }
import ../physics/rig { Rig }
import ../physics/rod { follow }
import ../physics/solver { Drive, Support, is_field_of }
import ../rules/battery { Battery, Strength }
import ../rules/plan { Plan }
import ../rules/trace { Verdict }
import ./attempt { Attempt, start_height }
import ./cups { Cup }

const least_mixing_ticks = 30
const settling_ticks = 20

// A mishap takes longer to watch, and to explain.
fn ticks_to_show(verdict: Verdict) -> Int {
  if verdict == :caught { 130 } else { 220 }
}

pub type Phase = running | ended(Verdict) | mixing | settling

// Until a drop is asked for, the bench rehearses the drawing over and over.
pub type Bench {
  pub plan: Plan,
  pub readonly rig: Rig,
  pub readonly attempt: Attempt,
  pub readonly phase: Phase = :running,
  pub readonly phase_ticks: Size = 0,
  pub readonly rod: Vec? = none,
}
  // The ending that's shown is the trace's, and a rehearsal never has one.
  claim match @phase {
    :mixing | :settling => @attempt.trace.samples.is_empty()
    :running => @attempt.trace.verdict() is none
    :ended(verdict) => @attempt.trace.verdict() == some(verdict) and @attempt.kind != :rehearsal
  }
  // Every try of the player's can be replayed.
  claim if @attempt.kind == :players_try and @phase is :running | :ended(_) {
    not @attempt.stills.is_empty()
  }

// The page opens with the tour's first try, which needs no mixing.
pub fn Bench.for_tour(cup: Cup, take plan: Plan) -> Bench {
  Bench { plan, rig: Rig(start_height(cup)), attempt: Attempt.by_tour(cup) }
}

pub fn Bench.cup(self) -> Cup { @attempt.cup }

// Gives up whatever is going on, and mixes the beads for the next run through the drawing.
fn Bench.start_over(edit self, take next: Attempt) {
  require next.trace.samples.is_empty()

  (@attempt, @phase, @phase_ticks) = (next, :mixing, 0)
}

pub fn Bench.rehearse(edit self, cup: Cup) {
  claim identical(@attempt, Attempt.rehearsal(cup)) and @phase == :mixing and @plan == old @plan

  @start_over(Attempt.rehearsal(cup))
}

pub fn Bench.drop_for_tour(edit self, cup: Cup) {
  claim identical(@attempt, Attempt.by_tour(cup)) and @phase == :mixing and @plan == old @plan

  @start_over(Attempt.by_tour(cup))
}

pub fn Bench.drop_for_player(edit self) {
  claim identical(@attempt, Attempt.by_player(old @cup()))
    and @phase == :mixing
    and @plan == old @plan

  @start_over(Attempt.by_player(@cup()))
}

// The strength that the magnet had in the last tick.
pub fn Bench.strength(self) -> Strength {
  if @phase is :running { @attempt.trace.samples.last()?.strength else 0 } else { 0 }
}

// How the try ended, if it did so in the last tick.
pub fn Bench.fresh_verdict(self) -> Verdict? {
  if @phase is :ended(verdict) and @phase_ticks == 0 { verdict } else { none }
}

// After a catch the hoist takes the weight, and after a mishap the platform is left to sink.
pub fn Bench.support(self) -> Support {
  match @phase {
    :running | :ended(:shattered) | :ended(:bottomed) => @attempt.support()
    :ended(:caught) | :settling => :hoisted(@rig.platform())
    :mixing => :hoisted(eased_toward(@rig.platform(), start_height(@cup())))
  }
}

fn eased_toward(from: F64, goal: F64) -> F64 {
  stride = ((goal - from).abs() * 0.12).clamp(0.04, 0.4)
  goal.clamp(from - stride, from + stride)
}

// `pointer` is where the player is pressing on the bath, if anywhere.
pub fn Bench.step(edit self, pointer: Vec? = none) {
  // Whatever the phase, the magnet is never on without being paid for.
  claim before Rig.step(_, drive) {
    drive.strength == 0 or last Battery.pay(_, _) returned drive.strength
  }

  claim before Grain.magnetize(_, field) {
    field == 0.0 or (last Battery.pay(_, _) returned paid and is_field_of(field, paid))
  }

  claim Rig.step.calls.size <= 1
  claim never uses Battery.pay except [Attempt.step]

  // A try moves on by one tick, with what's on the chart, and its end is announced just once.
  claim Attempt.step.calls.size == (if old @phase is :running { 1 } else { 0 })
  claim before Attempt.step(_, _, drawing) { drawing == old @plan }
  claim @plan == old @plan and @cup() == old @cup()
  claim (@fresh_verdict() is not none)
    == (old @phase is :running and @phase is not :running and old @attempt.kind != :rehearsal)

  // A try is never swapped for another with a fresh battery, and only the solver moves its beads.
  claim if old @phase is :running and old @attempt.kind != :rehearsal {
    @attempt.ticks() == old @attempt.ticks() + 1 and @attempt.kind == old @attempt.kind
  }

  // Pressing on the bath stirs a try while it's running, and not once it has its verdict.
  claim if old @phase is :running and old @attempt.kind != :rehearsal {
    @attempt.is_stirred == (old @attempt.is_stirred or pointer is not none)
  }

  claim if old @phase is :ended(_) and @phase is :ended(_) { identical(@attempt, old @attempt) }

  // At each moment of a try of the player's, it keeps a still of the bench as that's then drawn.
  claim if @attempt.kind == :players_try and (@phase is :running or @fresh_verdict() is not none) {
    @attempt.stills[@attempt.ticks()].shows(@rig, @rod) and every moment in 0..@attempt.ticks() {
      identical(@attempt.stills[moment], (old @attempt).stills[moment])
    }
  }

  claim before Rig.settle(_, _) { old @phase is :settling }
  claim never uses Rig.new

  // The rod's radius is 2, and it's never put through the platform.
  claim if @rod is some(center) { not (center.y > old @rig.platform() - 2.0) }

  @rod = pointer.map(at => follow(@rod, at, @rig.platform()))
  @phase_ticks += 1
  match @phase {
    :running => @run()
    :ended(verdict) => {
      @rig.step(Drive { support: @support(), rod: @rod })
      if @phase_ticks == ticks_to_show(verdict) { @rehearse(@cup()) }
    }
    :mixing => {
      @rig.step(Drive { support: @support(), churn: min(F64(@phase_ticks) / 10.0, 1.0), rod: @rod })
      if @phase_ticks >= least_mixing_ticks and @rig.platform() == start_height(@cup()) {
        (@phase, @phase_ticks) = (:settling, 0)
      }
    }
    :settling => {
      @rig.settle((F64(@phase_ticks) / F64(settling_ticks)).powi(2))
      if @phase_ticks == settling_ticks {
        @attempt.set_off(@rig, @rod)
        (@phase, @phase_ticks) = (:running, 0)
      }
    }
  }
}

fn Bench.run(edit self) {
  require @phase is :running

  @attempt.step(edit @rig, @plan, @rod)
  verdict = @attempt.trace.verdict() else return
  @phase_ticks = 0
  if @attempt.kind == :rehearsal {
    (@attempt, @phase) = (Attempt.rehearsal(@attempt.cup), :mixing)
  } else {
    @phase = :ended(verdict)
  }
}
