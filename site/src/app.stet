// The page: it steps the world and draws it on each frame.
import browser
import gpu
import graphics
import extra/zoomable/buttons
import ./controls
import ./viewpoint
import ./world { World }

const most_pixels = 2_600_000

var screen: HTMLCanvasElement? = none
var has_gpu: Bool? = none

// A browser may take its GPU away, as after a long sleep, and then have none for a while.
task find_gpu {
  loop {
    @has_gpu = await gpu.start()
    if @has_gpu == true {
      await gpu.lost()
      @has_gpu = none
    }

    await sleep(2s)
  }
}

task play {
  run while @has_gpu == true and @screen is some(canvas)

  var world = World(controls.land), camera = controls.sight.camera()
  var last_frame = await Window.next_frame()
  loop {
    now = await Window.next_frame()

    // A hidden tab gets no frames, so the gap is limited.
    seconds = F32(min(now - last_frame, 250.0) / 1000.0)
    last_frame = now
    world.move_hand(controls.place_pointed_at(), camera, seconds)
    world.step(seconds)
    viewpoint.glide(edit camera, controls.sight.camera(), seconds)
    graphics.resize_to_display(canvas, most_pixels)
    world.draw(canvas, camera)
  }
}

view Page() {
  <main on.keydown={controls.press_key(event)}>
    <canvas
      role="img"
      aria-label="A beach at low tide, where tiny crabs are rolling the sand into starbursts of pellets."
      on.mount={@screen = element}
      on.pointerdown={controls.press(event)}
      on.pointermove={controls.move(event)}
      on.pointerup={controls.lift(event)}
      on.pointercancel={controls.cancel(event)}
      on.pointerleave={controls.leave()}
      on.wheel.prevent={controls.turn_wheel(event)}
    ></canvas>
    <buttons.Buttons
      can_zoom_in={controls.sight.can_zoom_in()}
      can_zoom_out={controls.sight.can_zoom_out()}
      on.zoom={controls.zoom_by(value)}
    />
    if @has_gpu == false { <p>"This page needs WebGPU."</p> }
  </main>
}
