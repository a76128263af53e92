// The player's best catches, which the browser keeps from one visit to the next.
import json { Json }
import ./attempt { Attempt }
import ./cups { Cup }

// The least charge that each cup has been caught with, by the cup's name.
pub type Records { least_spent: Map<Text, Int> = Map() }
  // Stars are never taken away.
  claim every method {
    every cup: Cup { @stars(cup) >= old @stars(cup) }
  }

pub Records is Json

pub fn Records.new() -> Records {
  claim every cup: Cup { result.stars(cup) == 0 }

  Records {}
}

pub fn earns_stars(attempt: Attempt) -> Bool {
  // The player dropped the cup and left the bath alone, and it stayed whole and off the stops for
  // all six seconds.
  claim result
    == (attempt.is_players
      and not attempt.is_stirred
      and attempt.trace.samples.size == 360
      and every sample in attempt.trace.samples {
        sample.force <= attempt.cup.limit and sample.platform > 140_000
      })

  attempt.is_players and not attempt.is_stirred and attempt.trace.verdict() is some(:caught)
}

pub fn Records.note(edit self, attempt: Attempt) {
  claim if earns_stars(attempt) {
    @stars(attempt.cup)
      == max(old @stars(attempt.cup), attempt.cup.stars_for(attempt.battery.spent))
  } else {
    identical(self, old self)
  }

  claim every cup: Cup { cup == attempt.cup or @stars(cup) == old @stars(cup) }

  if earns_stars(attempt) { @note_catch(attempt.cup, attempt.battery.spent) }
}

fn Records.note_catch(edit self, cup: Cup, spent: Int) {
  require 0 <= spent <= cup.battery

  @least_spent[cup.name] = min(spent, (@best(cup) else spent))
}

// Saved text can hold any number, so one that no catch could have spent doesn't count.
fn Records.best(self, cup: Cup) -> Int? {
  spent = try @least_spent.get(cup.name)
  if 0 <= spent <= cup.battery { spent } else { none }
}

pub fn Records.stars(self, cup: Cup) -> Int {
  claim 0 <= result <= 3
  claim (result > 0) == (@least_spent.get(cup.name) is some(saved) and 0 <= saved <= cup.battery)

  spent = @best(cup) else return 0
  cup.stars_for(spent)
}
