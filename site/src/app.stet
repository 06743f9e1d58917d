// The page: it finds a GPU, and moves and draws the clearing on each frame.
import browser
import gpu
import graphics
import ./art/scene { Scenery }
import ./session

var screen: HTMLCanvasElement? = none
var has_gpu: Bool? = none

// A browser may take its GPU away, as after a long sleep, and then have none for a while.
task find_gpu {
  loop {
    @has_gpu = await gpu.start()
    if @has_gpu == true {
      await gpu.lost()
      @has_gpu = none
    }

    await sleep(2s)
  }
}

task play {
  run while @has_gpu == true and @screen is some(canvas)

  scenery = Scenery()
  var last_frame = await Window.next_frame()
  loop {
    now = await Window.next_frame()
    session.advance(F32(now - last_frame) / 1000)
    last_frame = now
    graphics.resize_to_display(canvas)
    scenery.draw(canvas, session.world)
  }
}

view Page() {
  <main>
    <canvas
      role="img"
      aria-label="A moonlit clearing, where agoutis keep nuts in burrows around a color wheel."
      on.mount={@screen = element}
    ></canvas>
    if @has_gpu == false {
      <p role="alert">"This page needs a browser that has WebGPU."</p>
    }
  </main>
}
