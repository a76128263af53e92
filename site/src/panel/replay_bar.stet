// A replay's controls and readout. They have a strip of their own under the scene, so that they
// cover nothing, and the panel can't push them out of sight.
import icons { Icon }
import ../game/replay { Replay }
import ../session
import ./words

pub view ReplayBar(replay: Replay) {
  live play_label = if replay.is_playing { "Pause" } else { "Play" }

  <div class="replay" role="group" aria-label="Replay">
    <div class="row">
      <button
        class="icon"
        aria-label={@play_label}
        data-tip={@play_label}
        data-tip-keys="P"
        on.click={session.play_or_pause()}
      >
        <Icon name={if replay.is_playing { icons.pause } else { icons.play }}/>
      </button>
      <div class="segmented">
        for (is_slow, label, text) in [(false, "Full speed", "Full"), (true, "Quarter speed", "¼")]
            key label {
          <button
            aria-label={label}
            aria-pressed={replay.is_slow == is_slow}
            data-tip={label}
            on.click={session.set_slow(is_slow)}
          >
            {text}
          </button>
        }
      </div>
      for (change, label) in [(-1, "One tick back"), (1, "One tick forward")] key change {
        <button class="icon" aria-label={label} data-tip={label} on.click={session.go_by(change)}>
          <Icon name={if change < 0 { icons.step_back } else { icons.step_forward }}/>
        </button>
      }
      <button
        aria-label="Go to the peak"
        data-tip="Go to the peak force"
        on.click={session.go_to(replay.peak_moment())}
      >
        "Peak"
      </button>
      <button data-tip="Close the replay" data-tip-keys="Escape" on.click={session.close_replay()}>
        "Close"
      </button>
    </div>
    if session.readout is some(readout) {
      <dl id="readout">
        for (label, figure) in words.figures(readout) key label {
          <div><dt>{label}</dt><dd>{figure}</dd></div>
        }
      </dl>
    }
  </div>
}
