// The page: it finds a GPU, and moves and draws the clearing on each frame.
import browser
import gpu
import graphics
import widgets/shortcuts { Listener }
import widgets/toasts { ToastList }
import widgets/tooltips { Tooltips }
import ./almanac { Almanac }
import ./art/scene { Scenery }
import ./controls { Controls }
import ./double_clicks
import ./guide { Guide }
import ./pointing
import ./session
import ./signs { Signs }

var screen: HTMLCanvasElement? = none
var has_gpu: Bool? = none

// A browser may take its GPU away, as after a long sleep, and then have none for a while.
task find_gpu {
  loop {
    @has_gpu = await gpu.start()
    if @has_gpu == true {
      await gpu.lost()
      @has_gpu = none
    }

    await sleep(2s)
  }
}

task play {
  run while @has_gpu == true and @screen is some(canvas)

  scenery = Scenery()
  var last_frame = await Window.next_frame()
  loop {
    now = await Window.next_frame()
    session.advance(F32(now - last_frame) / 1000)
    last_frame = now
    graphics.resize_to_display(canvas)
    scenery.draw(canvas, session.world, pointing.intent)
  }
}

view Page() {
  var keys = Listener()

  <main
    class="dark"
    on.mount={double_clicks.stop_second_clicks(element)}
    on.pointerup={double_clicks.judge_release(event)}
    on.keydown={
      order = @keys.press(event, controls.commands) else return
      if order.repeats() or not event.repeat { controls.obey(order) }
    }
  >
    <canvas
      id="clearing"
      tabindex="-1"
      role="img"
      aria-label="A moonlit clearing, where agoutis keep nuts in burrows around a color wheel."
      on.mount={@screen = element}
      on.pointerdown={pointing.press(event)}
      on.pointermove={pointing.point(event)}
      on.pointerup={pointing.release(event)}
      on.pointercancel={pointing.leave()}
      on.pointerleave={pointing.leave()}
      on.keydown.enter={if not event.repeat { pointing.click(event.time_stamp) }}
      on.keydown.escape={pointing.put_cursor_away()}
      on.blur={pointing.put_cursor_away()}
    ></canvas>
    <header>
      <h1>"The Ring of Nut Keepers"</h1>
      <p>"Every nut belongs to the first burrow at or after its color."</p>
    </header>
    <Controls/>
    <Almanac/>
    if session.world.lesson is some(lesson) { <Signs lesson={lesson}/> }
    <Hint/>
    <Cursor/>
    if guide.is_open { <Guide/> }
    <Tooltips/>
    <ToastList/>
    if @has_gpu == false {
      <p role="alert">"This page needs a browser that has WebGPU."</p>
    }
  </main>
}

// The hint sits halfway to the middle, where it doesn't hide what it's about.
view Hint() {
  live hint = pointing.intent.hint(session.world.ring)

  if @hint is some(hint) and pointing.pointer is some(pointer) {
    <p class="hint" style.left="{25 + pointer.uv.x * 50}%" style.top="{25 + pointer.uv.y * 50}%">
      {hint}
    </p>
  }
}

view Cursor() {
  if pointing.pointer is some(pointer) and pointer.is_cursor {
    <div class="cursor" style.left="{pointer.uv.x * 100}%" style.top="{pointer.uv.y * 100}%"></div>
  }
}
