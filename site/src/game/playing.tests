// How a test plays a try to its end, off the page.
import ../physics/iron { Vec }
import ../physics/rig { Rig }
import ../rules/plan { Plan, tick_count }
import ./attempt { Attempt, Kind, start_height }
import ./bench { Bench }
import ./cups { Cup }
import ./logbook { Entry, Logbook }
import ./replay { Replay }

// `moments` has the bench as the playhead set off, and at the end of each tick.
pub data Played { moments: List<Bench> }

pub fn hands_off(edit _bench: Bench) -> Vec? { none }

// The rod sweeps through the bath for a second from bar 15.
pub fn sweep(edit bench: Bench) -> Vec? {
  swept = bench.attempt.ticks() - 140
  if 0 <= swept < 60 { Vec { x: F64(swept), y: 12.0 } } else { none }
}

// Plays a try to its verdict, or else to the moment `until`. The player's begins with a mixing.
// Before each tick, `hand` may draw on the chart, and says where it's pressing on the bath.
pub fn play(
  kind: Kind,
  cup: Cup,
  plan: Plan,
  until: Int = tick_count,
  hand: fn(edit Bench) -> Vec? = hands_off,
) -> Played {
  require kind != :rehearsal

  var bench = Bench.for_tour(cup, plan)
  if kind == :players_try { bench.drop_for_player() }
  while bench.phase is not :running { bench.step(hand(edit bench)) }

  var moments: List<Bench> = [bench]
  while bench.phase is :running and bench.attempt.ticks() < until {
    bench.step(hand(edit bench))
    moments.push(bench)
  }

  Played { moments }
}

pub fn Played.bench(self) -> read Bench { @moments[@moments.size - 1] }

pub fn Played.attempt(self) -> read Attempt { @bench().attempt }

pub fn Played.row(self) -> Entry {
  var log = Logbook()
  log.add(@attempt())
  log.entries[0]
}

pub fn Played.replay(self) -> Replay { Replay.of(@row()) else panic("the row has no replay") }

// A bench forgets a rehearsal as it ends, so this runs a whole one without a bench.
pub fn rehearsed(cup: Cup, plan: Plan) -> Attempt {
  var attempt = Attempt.rehearsal(cup), rig = Rig(start_height(cup))
  while attempt.trace.verdict() is none { attempt.step(edit rig, plan) }
  attempt
}
