// All that the page knows, and all that the player can do to it.
import storage
import ./game/bench { Bench }
import ./game/cups { Cup }
import ./game/logbook { Logbook }
import ./game/records { Records }
import ./physics/iron { Vec }
import ./rules/plan { Mark, Plan }

pub var world = Bench(:canteen, Plan.steady(8))
var log = Logbook()
live saved = storage.slot("records", Records {})

pub live best = @saved.value
pub live cup = @world.cup()
pub live drawing = @world.plan
pub live tries = @log.entries.filter(entry => entry.cup == @cup)

pub fn step(pointer: Vec?) {
  @world.step(pointer)
  verdict = @world.fresh_verdict() else return
  @log.add(@world.attempt, @world.plan, verdict)
  if verdict == :caught {
    (caught, spent) = (@cup, @world.attempt.battery.spent)
    @saved.change(it => it.note_catch(caught, spent))
  }
}

// A stroke counts at once, so it can change the rest of a try that's under way.
pub fn draw(from: Mark, to: Mark) { @world.plan.draw(from, to) }

pub fn drop_cup() { @world.start_over(@cup) }

pub fn bring_back(number: Int) {
  entry = @log.entries.first_where(other => other.number == number) else return
  @world.plan = entry.plan
}

// A cup that has been tried comes back with its last drawing.
pub fn choose(chosen: Cup) {
  @world.start_over(chosen, is_rehearsal: true)
  if @tries.last() is some(entry) { @world.plan = entry.plan }
}
