// What a frame shows of the bench, either as it is or as it was.
import ../game/bench { Bench }
import ../game/cups { Cup }
import ../game/replay { Replay }
import ../physics/iron { Vec }
import ../physics/rig { in_diameters }
import ./beads { Look }
import ./glide
import ./instruments { reading }
import ./weights { ballast_fall }

// `needle` is the force that the gauge points at, which is never off its dial.
pub data Sight {
  cup: Cup,
  looks: List<Look>,
  platform: F64,
  rod: Vec?,
  needle: F64,
  ballast_fall: F32?,
}

pub fn of_bench(bench: Bench) -> Sight {
  fall = ballast_fall(bench.attempt.ticks(), bench.attempt.trace.verdict() is not none)
  Sight {
    cup: bench.cup(),
    looks: beads.looks(bench.rig),
    platform: bench.rig.platform(),
    rod: bench.rod,
    needle: reading(bench.rig.felt),
    // The ballast is never let go in a rehearsal.
    ballast_fall: if bench.attempt.kind == :rehearsal { none } else { fall },
  }
}

pub fn of_replay(replay: Replay) -> Sight {
  claim if replay.quarters > 0 {
    glided = glide.bath_between(replay.still(), replay.next_still(), replay.quarters)
    result.platform == in_diameters(glided.platform)
  }

  // Nothing is left part of the way by a pause. The dial runs from 0 to 3.1.
  claim if not replay.is_playing {
    beads.are_looks_of(result.looks, replay.still().bath())
      and result.platform == in_diameters(replay.still().platform)
      and identical(result.rod, replay.still().rod)
      and identical(result.needle, replay.still().felt.clamp(0.0, 3.1))
      and identical(result.ballast_fall, ballast_fall(replay.moment, replay.is_at_end()))
  }

  if replay.quarters == 0 { at_moment(replay) } else { glide.sight_between(replay) }
}

fn at_moment(replay: Replay) -> Sight {
  taken = replay.still()
  Sight {
    cup: replay.row.cup,
    looks: beads.looks_in(taken.bath(), taken),
    platform: in_diameters(taken.platform),
    rod: taken.rod,
    needle: reading(taken.felt),
    ballast_fall: ballast_fall_at(replay, replay.moment),
  }
}

pub fn ballast_fall_at(replay: Replay, moment: Size) -> F32? {
  ballast_fall(moment, moment == replay.last_moment())
}
