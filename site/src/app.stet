// The page: it steps the world 60 times a second, and draws it on each frame.
import browser
import gpu
import graphics
import site
import ./panel/caption { Caption }
import ./panel/panel { Panel }
import ./physics/solver { tick_seconds }
import ./scene/scene { Scene }
import ./session

const config = site.Config { wasm: ["site/src/physics/solver"] }

var screen: HTMLCanvasElement? = none
var has_gpu: Bool? = none

// A browser may take its GPU away, as after a long sleep, and then have none for a while.
task find_gpu {
  loop {
    @has_gpu = await gpu.start()
    if @has_gpu == true {
      await gpu.lost()
      @has_gpu = none
    }

    await sleep(2s)
  }
}

task play {
  run while @has_gpu == true and @screen is some(canvas)

  var scenery = Scene()
  var last_frame = await Window.next_frame(), unspent = tick_seconds / 4.0
  loop {
    now = await Window.next_frame()

    // Ticks are all the same length. A hidden tab gets no frames, so the gap is limited.
    unspent = min(unspent + (now - last_frame) / 1000.0, 4.25 * tick_seconds)
    last_frame = now
    while unspent >= tick_seconds {
      session.step()
      scenery.step(session.world)
      unspent -= tick_seconds
    }

    graphics.resize_to_display(canvas)
    scenery.draw(canvas, session.world, session.best)
  }
}

view Page() {
  <main class="dark">
    <div class="stage">
      <canvas
        role="img"
        aria-label="A teacup on a platform, over a bath of oil and iron beads."
        on.mount={@screen = element}
      ></canvas>
      if @has_gpu == false { <p class="alert">"This page needs WebGPU."</p> } else { <Caption/> }
    </div>
    <Panel/>
  </main>
}
