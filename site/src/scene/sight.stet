// What a frame shows of the bench, either as it is or as it was.
import shading { mix }
import ../game/bench { Bench }
import ../game/cups { Cup }
import ../game/replay { Replay }
import ../physics/iron { Vec }
import ../physics/rig { in_diameters }
import ./beads { Look }
import ./instruments { reading }
import ./weights { ballast_fall }

pub data Sight {
  cup: Cup,
  looks: List<Look>,
  platform: F64,
  rod: Vec?,
  felt: F64,
  ballast_fall: F32?,
}

pub fn of_bench(bench: Bench) -> Sight {
  fall = ballast_fall(bench.attempt.ticks(), bench.attempt.trace.verdict() is not none)
  Sight {
    cup: bench.cup(),
    looks: beads.looks(bench.rig),
    platform: bench.rig.platform(),
    rod: bench.rod,
    felt: bench.rig.felt,
    // The ballast is never let go in a rehearsal.
    ballast_fall: if bench.attempt.kind == :rehearsal { none } else { fall },
  }
}

pub fn of_replay(replay: Replay) -> Sight {
  claim if replay.quarters > 0 {
    glided = replay.still().bath_toward(replay.next_still(), replay.quarters)
    result.platform == in_diameters(glided.platform)
  }

  // Nothing is left part of the way by a pause.
  claim if not replay.is_playing {
    beads.are_looks_of(result.looks, replay.still().bath())
      and result.platform == in_diameters(replay.still().platform)
      and identical(result.rod, replay.still().rod)
      and identical(result.felt, replay.still().felt)
      and identical(result.ballast_fall, ballast_fall(replay.moment, replay.is_at_end()))
  }

  taken = replay.still()
  bath = replay.bath()
  var seen = Sight {
    cup: replay.row.cup,
    looks: beads.looks_in(bath, taken),
    platform: in_diameters(bath.platform),
    rod: taken.rod,
    felt: taken.felt,
    ballast_fall: ballast_fall(replay.moment, replay.is_at_end()),
  }

  if replay.quarters > 0 { seen.glide(replay) }
  seen
}

// Moves what isn't in the bath toward the next moment. What that doesn't have stays where it is.
fn Sight.glide(edit self, replay: Replay) {
  (next, share) = (replay.next_still(), F64(replay.quarters) / 4.0)
  if @rod is some(from) and next.rod is some(to) { @rod = from.mix(to, share) }

  // Hitting bottom is far off the dial, so going by the force would make the needle jump.
  @felt = reading(@felt) + (reading(next.felt) - reading(@felt)) * share

  // The fall is measured from the platform, so to stay still it grows as that sinks.
  fall = @ballast_fall else return
  next_moment = replay.moment + 1
  @ballast_fall = match ballast_fall(next_moment, next_moment == replay.last_moment()) {
    some(next_fall) => mix(fall, next_fall, F32(share))
    none => fall + F32(in_diameters(replay.still().platform) - @platform)
  }
}
