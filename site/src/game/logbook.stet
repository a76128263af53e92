// The tries that have been made so far.
import ../rules/plan { Plan }
import ../rules/trace { Trace, Verdict }
import ./attempt { Attempt }
import ./cups { Cup }

const most_entries = 60

pub data Entry {
  key number: Int,
  cup: Cup,
  plan: Plan,
  trace: Trace,
  verdict: Verdict,
  spent: Size,
}

// The oldest entry comes first.
pub type Logbook { pub readonly entries: List<Entry> = [] }

pub fn Logbook.new() -> Logbook { Logbook {} }

pub fn Logbook.add(edit self, attempt: Attempt, plan: Plan, verdict: Verdict) {
  number = (@entries.last()?.number else 0) + 1
  if @entries.size == most_entries { _ = @entries.remove(0) }
  @entries.push(Entry {
    number,
    cup: attempt.cup,
    plan,
    trace: attempt.trace,
    verdict,
    spent: attempt.battery.spent,
  })
}
