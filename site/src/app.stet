// The page: it steps the world and draws it on each frame.
import browser
import gpu
import graphics
import shading { Camera2d, vec2 }
import ./shore { Shore }
import ./world { World }

const full_beach = Shore { columns: 3360, rows: 2100 }

// An address that ends in "?small" gets this one, which is easier on a slow machine.
const small_beach = Shore { columns: 960, rows: 600 }

var screen: HTMLCanvasElement? = none
var has_gpu: Bool? = none

// A browser may take its GPU away, as after a long sleep, and then have none for a while.
task find_gpu {
  loop {
    @has_gpu = await gpu.start()
    if @has_gpu == true {
      await gpu.lost()
      @has_gpu = none
    }

    await sleep(2s)
  }
}

task play {
  run while @has_gpu == true and @screen is some(canvas)

  var world = World(if Window.address().ends_with("?small") { small_beach } else { full_beach })
  var last_frame = await Window.next_frame()
  loop {
    now = await Window.next_frame()

    // A hidden tab gets no frames, so the gap is limited.
    world.step(F32(min(now - last_frame, 250.0) / 1000.0))
    last_frame = now
    graphics.resize_to_display(canvas)
    aspect = F32(canvas.width) / F32(max(canvas.height, 1))
    world.draw(canvas, Camera2d { top_left: vec2(300, 120), size: vec2(aspect, 1) * 260 })
  }
}

view Page() {
  <main>
    <canvas
      role="img"
      aria-label="A beach at low tide, where tiny crabs are rolling the sand into starbursts of pellets."
      on.mount={@screen = element}
    ></canvas>
    if @has_gpu == false { <p>"This page needs WebGPU."</p> }
  </main>
}
