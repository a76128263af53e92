// All that the page knows, and all that the player can do to it.
import ./game/bench { Bench }
import ./game/logbook { Logbook }
import ./rules/plan { Mark, Plan }

pub var world = Bench(:canteen, Plan.steady(8))
var log = Logbook()

pub live cup = @world.cup()
pub live drawing = @world.plan
pub live tries = @log.entries.filter(entry => entry.cup == @cup)

pub fn step() {
  @world.step()
  if @world.fresh_verdict() is some(verdict) { @log.add(@world.attempt, @world.plan, verdict) }
}

// A stroke counts at once, so it can change the rest of a try that's under way.
pub fn draw(from: Mark, to: Mark) { @world.plan.draw(from, to) }

pub fn drop_cup() { @world.start_over(@cup) }

pub fn bring_back(number: Int) {
  entry = @log.entries.first_where(other => other.number == number) else return
  @world.plan = entry.plan
}
