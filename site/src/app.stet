// The page: it keeps the sea running, and draws it on each frame.
import browser
import gpu
import graphics
import ./picture/painter { Painter }
import ./sea/sea { Sea }
import ./sea/units { right_edge, step_seconds }

var screen: HTMLCanvasElement? = none
var has_gpu: Bool? = none
var poked_at: F64? = none

// A browser may take its GPU away, as after a long sleep, and then have none for a while.
task find_gpu {
  loop {
    @has_gpu = await gpu.start()
    if @has_gpu == true {
      await gpu.lost()
      @has_gpu = none
    }

    await sleep(2s)
  }
}

task play {
  run while @has_gpu == true and @screen is some(canvas)

  var sea = Sea(1), painter = Painter()
  var last_frame = await Window.next_frame(), unspent = 0.0
  loop {
    now = await Window.next_frame()

    // Steps are all the same length. A hidden tab gets no frames, so the gap is limited.
    unspent = min(unspent + (now - last_frame) / 1000.0, 4.0 * step_seconds)
    last_frame = now
    if @poked_at.take() is some(x) { sea.poke(x) }
    while unspent >= step_seconds {
      sea.step()
      unspent -= step_seconds
    }

    graphics.resize_to_display(canvas)
    painter.draw(canvas, sea, unspent)
  }
}

view Page() {
  <main>
    <canvas
      class="sea"
      role="img"
      aria-label="A slice through the sea, from a shelf down to a deep basin"
      on.mount={@screen = element}
      on.pointerdown={@poked_at = event.x / event.width * right_edge}
    ></canvas>
    if @has_gpu == false { <p>"This page needs WebGPU."</p> }
  </main>
}
