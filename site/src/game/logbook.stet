// The tries that have been made so far.
import ../rules/plan { Plan }
import ../rules/trace { Trace, Verdict, is_played_from }
import ./attempt { Attempt, Kind, are_stills_of }
import ./cups { Cup }
import ./still { Still }

const most_entries = 60

pub type Entry {
  pub readonly key number: Int,
  pub readonly cup: Cup,
  pub readonly kind: Kind,
  pub readonly plan: Plan,
  pub readonly trace: Trace,
  pub readonly verdict: Verdict,
  pub readonly spent: Size,
  pub readonly is_stirred: Bool,
  pub readonly stills: List<Frozen<Still>>,
}
  // The drawing that's kept accounts for every tick of the trace, and for the charge.
  claim is_played_from(@trace.samples, @plan, @cup.battery)
  claim @spent == @trace.samples.sum(sample => Int(sample.strength))
  // The verdict is the trace's, by this cup's own limit.
  claim @trace.verdict() == some(@verdict) and @trace.limit == @cup.limit
  // A row of the player's has a still of each moment, and one of the tour's has none.
  claim if @kind == :players_try {
    are_stills_of(@stills, @trace.samples)
  } else {
    @stills.is_empty()
  }

// The oldest entry comes first.
pub type Logbook { pub readonly entries: List<Entry> = [] }
  claim @entries.size <= most_entries
  // A drawing is brought back by its row's number, so no two rows have the same one.
  claim every later, entry in @entries {
    every earlier in 0..later { @entries[earlier].number < entry.number }
  }

pub fn Logbook.new() -> Logbook { Logbook {} }

pub fn Logbook.add(edit self, attempt: Attempt) {
  claim @entries.last() is some(entry)
    and entry.cup == attempt.cup
    and entry.kind == attempt.kind
    and entry.plan == attempt.plan
    and entry.trace == attempt.trace
    and entry.is_stirred == attempt.is_stirred
    and identical(entry.stills, attempt.stills)

  // The other rows stay as they were, except that a full logbook forgets its oldest.
  claim identical(@entries[..@entries.size - 1], (old @entries)[max(old @entries.size - 59, 0)..])

  verdict = attempt.trace.verdict() else panic("the try hasn't ended")
  number = (@entries.last()?.number else 0) + 1
  if @entries.size == most_entries { _ = @entries.remove(0) }
  @entries.push(Entry {
    number,
    cup: attempt.cup,
    kind: attempt.kind,
    plan: attempt.plan,
    trace: attempt.trace,
    verdict,
    spent: attempt.battery.spent,
    is_stirred: attempt.is_stirred,
    stills: attempt.stills,
  })
}

// The harm that must never happen is a row that blames the player for a good catch, or praises a
// bad one.
pub proof fn a_row_says_caught_only_of_a_catch(entry: Entry) {
  spec samples = entry.trace.samples
  claim (entry.verdict == :caught)
    == (samples.size == 360 and every sample in samples {
      sample.force <= entry.cup.limit and sample.platform > 140_000
    })
}
