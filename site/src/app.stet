// The page: it steps the world 60 times a second, and draws it on each frame.
import browser
import gpu
import graphics
import site
import ./game/attempt { Attempt }
import ./game/bench { Bench }
import ./game/logbook { Logbook }
import ./panel/buttons
import ./panel/caption { Caption }
import ./panel/chart
import ./panel/legend { Legend }
import ./panel/panel { Panel }
import ./panel/replay_bar { ReplayBar }
import ./physics/iron { Grain }
import ./physics/rig { Rig }
import ./physics/solver { tick_seconds }
import ./presses
import ./scene/beads
import ./scene/scene { Scene }
import ./session
import ./sound
import ./stirring

const config = site.Config { wasm: ["site/src/physics/solver"] }

// No handler or task can get around the bench, which pays for the magnet.
claim never uses Rig.step except [Bench.step]
claim never uses Grain.magnetize except [solver.after_tick]

// Nothing but a tick of the bench moves a try on, or adds a row, and a replay has no such ticks.
claim never uses Bench.step except [session.step_bench]
claim never uses Logbook.add except [session.step_bench]
claim never uses session.save_catch except [session.step_bench]
claim never uses session.step_bench except [session.step]

// No beads are drawn but those of the scene.
claim never uses beads.draw except [Scene.draw]

// A try is the player's only if the button or its key began it, and stars are saved in one place.
claim never uses Attempt.by_player except [session.drop_cup]
claim never uses session.drop_cup except [buttons.Buttons, buttons.press_key]
claim never uses Storage.set except [session.save_catch]

var screen: HTMLCanvasElement? = none
var has_gpu: Bool? = none

// This holds nothing of the GPU's, and has to outlast losing it.
var scenery = Scene()

// A browser may take its GPU away, as after a long sleep, and then have none for a while.
task find_gpu {
  loop {
    @has_gpu = await gpu.start()
    if @has_gpu == true {
      await gpu.lost()
      @has_gpu = none
    }

    await sleep(2s)
  }
}

task play {
  run while @has_gpu == true and @screen is some(canvas)

  var last_frame = await Window.next_frame(), unspent = tick_seconds / 4.0
  loop {
    now = await Window.next_frame()

    // Ticks are all the same length. A hidden tab gets no frames, so the gap is limited.
    unspent = min(unspent + (now - last_frame) / 1000.0, 4.25 * tick_seconds)
    last_frame = now
    while unspent >= tick_seconds {
      session.step(stirring.place)
      if session.replay is some(open) {
        @scenery.follow(open)
      } else {
        @scenery.step(session.world)
      }

      sound.follow(session.world)
      unspent -= tick_seconds
    }

    // A replay can jump between two ticks.
    if session.replay is some(open) { @scenery.follow(open) }
    graphics.resize_to_display(canvas)
    @scenery.draw(canvas, session.world, session.replay, session.records)
  }
}

view Page() {
  // Nothing on the page runs the solver but the bench. This can't stand with the claims at the top,
  // since the solver is exported to Wasm, and so counts as a way in of its own.
  claim never uses solver.after_tick except [Bench.step]

  // A tooltip that's showing takes Escape's press for itself, so its release closes a replay too.
  <main
    class="dark"
    class.held={chart.is_held}
    style.--panel-height="{chart.panel_height}px"
    on.mount={presses.stop_strays()}
    on.keydown={buttons.press_key(event)}
    on.keyup.escape={session.close_replay()}
  >
    <div class="stage">
      <canvas
        tabindex="0"
        role="application"
        aria-label="A teacup on a platform, over a bath of oil and iron beads. Drag through the bath, or hold the arrow keys, to stir it."
        on.mount={@screen = element}
        on.pointerdown={stirring.press(event)}
        on.pointermove={stirring.drag(event)}
        on.pointerup={stirring.lift(event)}
        on.pointercancel={stirring.lift(event)}
        on.keydown.left.prevent={stirring.push(event, -1.0, 0.0)}
        on.keydown.right.prevent={stirring.push(event, 1.0, 0.0)}
        on.keydown.up.prevent={stirring.push(event, 0.0, 1.0)}
        on.keydown.down.prevent={stirring.push(event, 0.0, -1.0)}
        on.keyup={stirring.release_key(event)}
        on.blur={stirring.release_keys()}
      ></canvas>
      if @has_gpu == false { <p class="alert">"This page needs WebGPU."</p> } else { <Caption/> }
      <Legend/>
    </div>
    if session.replay is some(open) { <ReplayBar replay={open}/> }
    <Panel/>
  </main>
}
