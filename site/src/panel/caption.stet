// The words over the scene, which say what's going on in it.
import ../game/bench { Bench }
import ../session
import ./words

fn activity(bench: Bench) -> Text {
  if session.is_touring { return "Playing by itself. Draw to take over." }
  if bench.phase is :mixing | :settling { return "Mixing the beads" }
  if bench.attempt.kind == :rehearsal { "Rehearsing your drawing" } else { "Dropping" }
}

pub view Caption() {
  <div class="captions">
    <p class="charge">
      "Battery " <b class="magnet">"{session.charge.with_commas()}"</b>
    </p>
    <div role="status">
      if session.replay is some(open) {
        <p class="activity">"Replaying try {open.row.number}"</p>
        if open.is_at_end() {
          <div class="verdict brief">
            <h2 class={open.row.verdict.name}>{words.headline(open.row.verdict)}</h2>
          </div>
        }
      } else if session.world.phase is :ended(verdict) and session.tries.last() is some(entry) {
        <div class="verdict">
          <h2 class={verdict.name}>
            {words.headline(verdict)}
            if verdict == :caught and entry.kind == :players_try and not entry.is_stirred {
              <span class="stars">" {words.as_stars(entry.cup.stars_for(entry.spent))}"</span>
            }
          </h2>
          <p>{words.explanation(entry)}</p>
        </div>
      } else {
        <p class="activity">{activity(session.world)}</p>
      }
    </div>
  </div>
}
