// The player's best catches, which the browser keeps from one visit to the next.
import json { Json, RawJson }
import ../rules/battery { Strength }
import ../rules/plan { Plan }
import ./attempt { Attempt, a_try_spends_what_its_drawing_costs }
import ./cups { Cup }

// The least charge that each cup has been caught with, and the strengths that the catch played, by
// the cup's name. A drawing isn't read until it's wanted, so that a bad one spoils nothing else.
pub type Records { least_spent: Map<Text, Int> = Map(), drawings: Map<Text, RawJson> = Map() }
  // Stars are never taken away.
  claim every method {
    every cup: Cup { @stars(cup) >= old @stars(cup) }
  }
  // Nor is a best drawing, except for a cheaper one.
  claim every method {
    every cup: Cup {
      if old @best_catch(cup) is some(was) {
        @best_catch(cup) is some(now) and (now == was or now.spent < was.spent)
      }
    }
  }

pub Records is Json { omits_defaults = true }

pub data BestCatch { spent: Int, plan: Plan }

pub fn Records.new() -> Records {
  claim every cup: Cup { result.stars(cup) == 0 }

  Records {}
}

pub fn earns_stars(attempt: Attempt) -> Bool {
  // The player dropped the cup and left the bath alone, and it stayed whole and off the stops for
  // all six seconds.
  claim result
    == (attempt.kind == :players_try
      and not attempt.is_stirred
      and attempt.trace.samples.size == 360
      and every sample in attempt.trace.samples {
        sample.force <= attempt.cup.limit and sample.platform > 140_000
      })

  attempt.kind == :players_try
    and not attempt.is_stirred
    and attempt.trace.verdict() is some(:caught)
}

pub fn Records.note(edit self, attempt: Attempt) {
  claim if earns_stars(attempt) {
    @stars(attempt.cup)
      == max(old @stars(attempt.cup), attempt.cup.stars_for(attempt.battery.spent))
  } else {
    identical(self, old self)
  }

  // A catch is kept if it's the first or the cheapest, or ties with a charge that has no drawing.
  spec spent = attempt.battery.spent
  spec is_best = match old @least_charge(attempt.cup) {
    some(least) => spent < least or (spent == least and old @best_catch(attempt.cup) is none)
    none => true
  }

  claim if earns_stars(attempt) and is_best {
    @best_catch(attempt.cup) is some(kept) and kept.spent == spent and kept.plan == attempt.plan
  } else {
    identical(self, old self)
  }

  claim every cup: Cup {
    cup == attempt.cup
      or (@stars(cup) == old @stars(cup) and @best_catch(cup) == old @best_catch(cup))
  }

  // No drawing is ever put beside a charge that isn't its own.
  claim every cup: Cup {
    if @best_catch(cup) is some(now) and old @best_catch(cup) != now {
      now.spent == min(now.plan.cost(), cup.battery)
    }
  }

  proof a_try_spends_what_its_drawing_costs(attempt)
  if earns_stars(attempt) {
    @note_catch(attempt.cup, attempt.battery.spent, attempt.plan)
  }
}

fn Records.note_catch(edit self, cup: Cup, spent: Int, plan: Plan) {
  require 0 <= spent <= cup.battery

  if @least_charge(cup) is some(least) {
    if spent > least or (spent == least and @best_catch(cup) is not none) { return }
  }

  @least_spent[cup.name] = spent
  @drawings[cup.name] = json.encode_raw(plan.strengths)
}

// Saved text can hold any number, so one that no catch could have spent doesn't count.
fn Records.least_charge(self, cup: Cup) -> Int? {
  spent = try @least_spent.get(cup.name)
  if 0 <= spent <= cup.battery { spent } else { none }
}

pub fn Records.stars(self, cup: Cup) -> Int {
  claim 0 <= result <= 3
  claim (result > 0) == (@least_spent.get(cup.name) is some(saved) and 0 <= saved <= cup.battery)

  spent = @least_charge(cup) else return 0
  cup.stars_for(spent)
}

// It's none unless the cup has both stars and a whole drawing.
pub fn Records.best_catch(self, cup: Cup) -> BestCatch? {
  claim if result is some(found) {
    @stars(cup) > 0 and @least_spent.get(cup.name) == found.spent
  }

  spent = try @least_charge(cup)
  saved = try @drawings.get(cup.name)
  strengths = try json.try_decode<List<Strength>>(saved.text())
  BestCatch { spent, plan: try Plan.with_strengths(strengths) }
}
