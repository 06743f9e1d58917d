// The page: it finds a GPU, and draws the clearing on each frame.
import browser
import gpu
import graphics
import ./art/scene { Scenery }

var screen: HTMLCanvasElement? = none
var has_gpu: Bool? = none

// A browser may take its GPU away, as after a long sleep, and then have none for a while.
task find_gpu {
  loop {
    @has_gpu = await gpu.start()
    if @has_gpu == true {
      await gpu.lost()
      @has_gpu = none
    }

    await sleep(2s)
  }
}

task play {
  run while @has_gpu == true and @screen is some(canvas)

  scenery = Scenery()
  loop {
    now = await Window.next_frame()
    graphics.resize_to_display(canvas)
    scenery.draw(canvas, F32(now / 1000.0))
  }
}

view Page() {
  <main>
    <canvas
      role="img"
      aria-label="A moonlit clearing, where agoutis keep nuts in burrows around a color wheel."
      on.mount={@screen = element}
    ></canvas>
    if @has_gpu == false {
      <p role="alert">"This page needs a browser that has WebGPU."</p>
    }
  </main>
}
