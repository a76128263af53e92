// The tries that have been made so far.
import ../rules/plan { Plan }
import ../rules/trace { Trace, Verdict, is_played_from }
import ./attempt { Attempt }
import ./cups { Cup }

const most_entries = 60

pub type Entry {
  pub readonly key number: Int,
  pub readonly cup: Cup,
  pub readonly plan: Plan,
  pub readonly trace: Trace,
  pub readonly verdict: Verdict,
  pub readonly spent: Size,
}
  // The drawing that's kept accounts for every tick of the trace, and for the charge.
  claim is_played_from(@trace.samples, @plan, @cup.battery)
  claim @spent == @trace.samples.sum(sample => Int(sample.strength))

// The oldest entry comes first.
pub type Logbook { pub readonly entries: List<Entry> = [] }

pub fn Logbook.new() -> Logbook { Logbook {} }

pub fn Logbook.add(edit self, attempt: Attempt, verdict: Verdict) {
  claim @entries.last() is some(entry)
    and entry.plan == attempt.plan
    and entry.trace == attempt.trace

  number = (@entries.last()?.number else 0) + 1
  if @entries.size == most_entries { _ = @entries.remove(0) }
  @entries.push(Entry {
    number,
    cup: attempt.cup,
    plan: attempt.plan,
    trace: attempt.trace,
    verdict,
    spent: attempt.battery.spent,
  })
}
