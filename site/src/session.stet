// All that the page knows, and all that the player can do to it.
import storage
import ./game/attempt { Attempt }
import ./game/bench { Bench }
import ./game/cups { Cup }
import ./game/logbook { Entry, Logbook }
import ./game/records { Records, earns_stars }
import ./game/replay { Replay }
import ./game/tour { acts }
import ./game/undropped { Undropped }
import ./physics/iron { Vec }
import ./rules/plan { Mark }

pub var world = Bench.for_tour(acts[0].cup, acts[0].plan)
var log = Logbook()
var undropped = Undropped()
live saved = storage.slot("records", Records())

// The tour keeps a logbook of its own, so that it never crowds out the player's tries.
data Tour { act: Size = 0, log: Logbook = Logbook() }

var touring: Tour? = Tour {}

// The row that was brought back, whose trace the force chart shows in place of the latest.
pub var shown_row: Entry? = none

// It's one of the player's listed rows, and never hides a try that's under way.
tested claim if @shown_row is some(row) { @tries.has(row) and not @is_touring and not @is_dropping }

// While this is open, the bench waits out of sight at the start of its mixing.
pub var replay: Replay? = none

// It's always of the row that's marked.
tested claim if @replay is some(open) {
  @shown_row == open.row and @world.attempt.kind == :rehearsal and @world.phase == :mixing
}

pub live is_dropping =
  @world.attempt.kind == :players_try and @world.attempt.trace.verdict() is none

pub live is_touring = @touring is not none
pub live is_replaying = @replay is not none
pub live records = @saved.value
pub live cup = @world.cup()
pub live best_catch = @records.best_catch(@cup)
pub live drawing = @world.plan
pub live next_undropped = @undropped.other_than(@drawing)
pub live playhead = @replay?.moment else @world.attempt.ticks()
pub live charge = @replay?.charge() else @world.attempt.battery.charge
pub live readout = @replay?.readout()
pub live tries = (@touring?.log else @log).entries.filter(entry => entry.cup == @cup)

pub fn step(pointer: Vec?) {
  if edit @replay is some(open) { open.step() } else { step_bench(pointer) }
}

fn step_bench(pointer: Vec?) {
  proved require @replay is none

  @world.step(pointer)
  if @world.fresh_verdict() is not none { note(@world.attempt) }
  if @world.attempt.kind == :rehearsal and edit @touring is some(shown) {
    shown.act = (shown.act + 1) % acts.size
    perform(shown.act)
  }
}

fn note(ended: Attempt) {
  if edit @touring is some(shown) { shown.log.add(ended) } else { @log.add(ended) }
  if ended.kind == :players_try { @undropped.forget(ended.plan) }
  if earns_stars(ended) { save_catch(ended) }
}

fn save_catch(ended: Attempt) {
  proved require earns_stars(ended)

  @saved.change(it => it.note(ended))
}

fn perform(act: Size) {
  @world.plan = acts[act].plan
  @world.drop_for_tour(acts[act].cup)
}

pub fn toggle_tour() {
  if @is_touring {
    take_over()
  } else {
    @touring = Tour {}
    show_row(none)
    perform(0)
  }
}

// Ends the tour. Its try is given up too, so that it isn't listed among the player's.
fn take_over() {
  if not @is_touring { return }
  @touring = none
  @world.rehearse(@cup)
}

// A stroke shows at once, but a try that's under way only heeds what's ahead of its playhead.
pub fn draw(from: Mark, to: Mark) {
  take_over()
  before = copy @drawing
  @world.plan.draw(from, to)
  @undropped.note_stroke(before, @world.plan)
}

pub fn drop_cup() {
  take_over()
  show_row(none)
  @world.drop_for_player()
}

// A replay stays open only for as long as its own row is on show.
fn show_row(take row: Entry?) {
  if row?.number != @replay?.row.number { close_replay() }
  @shown_row = row
}

pub fn open_replay(number: Int) {
  if @is_touring or @is_dropping { return }
  entry = @tries.first_where(other => other.number == number) else return
  (@shown_row, @replay) = (entry, Replay.of(entry))
  @world.rehearse(@cup)
}

pub fn close_replay() { @replay = none }

pub fn play_or_pause() {
  if edit @replay is some(open) { open.play_or_pause() }
}

pub fn set_slow(is_slow: Bool) {
  if edit @replay is some(open) { open.set_slow(is_slow) }
}

pub fn go_to(moment: Int) {
  if edit @replay is some(open) { open.go_to(moment) }
}

pub fn go_by(ticks: Int) { go_to(@playhead + ticks) }

pub fn bring_back(number: Int) {
  entry = @tries.first_where(other => other.number == number) else return
  if not @is_touring and not @is_dropping { show_row(entry) }
  @world.plan = entry.plan
  take_over()
}

pub fn bring_back_undropped() {
  @world.plan = @next_undropped else return
  take_over()
}

pub fn bring_back_best() {
  @world.plan = @best_catch?.plan else return
  take_over()
}

// A cup that has been tried comes back with the drawing that its last try played.
pub fn choose(chosen: Cup) {
  take_over()
  show_row(none)
  @world.rehearse(chosen)
  if @tries.last() is some(entry) { @world.plan = entry.plan }
}
