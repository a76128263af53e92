// All that the page knows, and all that the player can do to it.
import ./game/bench { Bench }
import ./rules/plan { Mark, Plan }

pub var world = Bench(:canteen, Plan.steady(8))

pub live cup = @world.cup()
pub live drawing = @world.plan

pub fn step() { @world.step() }

// A stroke counts at once, so it can change the rest of a try that's under way.
pub fn draw(from: Mark, to: Mark) { @world.plan.draw(from, to) }

pub fn drop_cup() { @world.start_over(@cup) }
