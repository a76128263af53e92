// The player's best catches, which the browser keeps from one visit to the next.
import json { Json }
import ./cups { Cup }

// The least charge that each cup has been caught with, by the cup's name.
pub data Records { least_spent: Map<Text, Int> = Map() }
pub Records is Json

pub fn Records.note_catch(edit self, cup: Cup, spent: Int) {
  @least_spent[cup.name] = min(spent, (@least_spent.get(cup.name) else spent))
}

pub fn Records.stars(self, cup: Cup) -> Int {
  spent = @least_spent.get(cup.name) else return 0
  cup.stars_for(spent)
}
