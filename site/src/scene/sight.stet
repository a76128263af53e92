// What a frame shows of the bench, either as it is or as it was.
import ../game/bench { Bench }
import ../game/cups { Cup }
import ../game/replay { Replay }
import ../physics/iron { Vec }
import ../physics/rig { in_diameters }
import ./beads { Look }
import ./weights { ballast_fall }

pub data Sight {
  cup: Cup,
  looks: List<Look>,
  platform: F64,
  rod: Vec?,
  felt: F64,
  ballast_fall: F32?,
}

pub fn of_bench(bench: Bench) -> Sight {
  fall = ballast_fall(bench.attempt.ticks(), bench.attempt.trace.verdict() is not none)
  Sight {
    cup: bench.cup(),
    looks: beads.looks(bench.rig),
    platform: bench.rig.platform(),
    rod: bench.rod,
    felt: bench.rig.felt,
    // The ballast is never let go in a rehearsal.
    ballast_fall: if bench.attempt.is_rehearsal { none } else { fall },
  }
}

pub fn of_replay(replay: Replay) -> Sight {
  taken = replay.still()
  bath = replay.bath()
  Sight {
    cup: replay.row.cup,
    looks: beads.looks_in(bath, taken),
    platform: in_diameters(bath.platform),
    rod: taken.rod,
    felt: taken.felt,
    ballast_fall: ballast_fall(replay.moment, replay.is_at_end()),
  }
}
