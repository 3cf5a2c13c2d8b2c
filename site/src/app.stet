// The page: it moves the world on, and draws it on each frame.
import browser
import gpu
import graphics
import shading { Vec2, vec2 }
import ./picture/scene
import ./world { World }

var screen: HTMLCanvasElement? = none
var has_gpu: Bool? = none

// A browser may take its GPU away, as after a long sleep, and then have none for a while.
task find_gpu {
  loop {
    @has_gpu = await gpu.start()
    if @has_gpu == true {
      await gpu.lost()
      @has_gpu = none
    }

    await sleep(2s)
  }
}

fn size_of(canvas: HTMLCanvasElement) -> Vec2 {
  vec2(F32(max(canvas.client_width, 1)), F32(max(canvas.client_height, 1)))
}

task play {
  run while @has_gpu == true and @screen is some(canvas)

  var shown = World(size_of(canvas))
  var last_frame = await Window.next_frame()
  loop {
    now = await Window.next_frame()
    shown.camera.window = size_of(canvas)

    // A hidden tab gets no frames, so the gap is limited.
    shown.advance(min(now - last_frame, 100.0) / 1000.0)
    last_frame = now
    graphics.resize_to_display(canvas)
    scene.draw(shown, canvas)
  }
}

view Page() {
  <main>
    <canvas
      role="img"
      aria-label="A huge honeycomb hangs from a bough over a meadow."
      on.mount={@screen = element}
    ></canvas>
    if @has_gpu == false { <p>"This page needs WebGPU."</p> }
  </main>
}
