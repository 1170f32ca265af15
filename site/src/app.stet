// The page: it steps the world and draws it on each frame.
import browser
import gpu
import graphics
import shading { Camera2d, Vec2 }
import ./colony { Colony }
import ./controls
import ./panels
import ./report { Portrait, Report }
import ./requests
import ./taps
import ./world { Framing, World }

const most_pixels = 2_600_000

var screen: HTMLCanvasElement? = none
var has_gpu: Bool? = none
var gpus_found = 0
var report: Report? = none
var portrait: Portrait? = none

// A browser may take its GPU away, as after a long sleep, and then have none for a while.
task find_gpu {
  loop {
    @has_gpu = await gpu.start()
    if @has_gpu == true {
      @gpus_found += 1
      await gpu.lost()
      @has_gpu = none
    }

    await sleep(2s)
  }
}

task play {
  run while @gpus_found > 0 and @screen is some(canvas)

  var world = World(controls.land), camera = controls.sight.camera()
  var gpu_in_use = @gpus_found
  var last_frame = await Window.next_frame()
  loop {
    now = await Window.next_frame()

    // A hidden tab gets no frames, so the gap is limited.
    seconds = F32(min(now - last_frame, 250.0) / 1000.0)
    last_frame = now

    // The beach stands still while there's no GPU to draw it.
    if @has_gpu != true { continue }
    if replace(edit gpu_in_use, @gpus_found) != @gpus_found { world.restore_traces() }

    pass_input(edit world, camera, seconds)
    world.step(seconds * requests.pace.rate)
    @report = Report(world.colony)
    @portrait = controls.watched.map(id => Portrait(world.colony, id))

    controls.move_camera(edit camera, world.colony, seconds)
    graphics.resize_to_display(canvas, most_pixels)
    world.draw(canvas, Framing {
      camera,
      shows_claims: requests.shows_claims,
      watched: controls.watched,
    })
  }
}

fn pass_input(edit world: World, camera: Camera2d, seconds: F32) {
  asked = requests.take_waiting()

  // The shadow is taken away first, so that it can't startle the crab.
  if asked.watch_mover and world.colony.mover_to_watch() is some(mover) {
    controls.withdraw()
    world.withdraw_hand()
    controls.watch(mover)
  }

  // Two frames can come at the same instant, and a stroke then waits for the next.
  if seconds > 0 {
    world.move_hand(controls.place_pointed_at(camera), controls.take_stroke(), camera, seconds)
  }

  if asked.call_tide { world.call_tide() }
  if asked.brush is some(id) { world.brush(id) }
  taps.answer_picks(at => watch_crab_near(at, world.colony))
}

// A pick that finds no crab closes the card.
fn watch_crab_near(at: Vec2, colony: Colony) -> Bool {
  found = colony.crab_near(at)
  if found is some(crab) { controls.watch(crab) } else { controls.stop_watching() }
  found is not none
}

fn listen_to_window() {
  controls.track_pointer()
  taps.guard_panels()
}

view Page() {
  <main
    class="light"
    on.mount={listen_to_window()}
    on.keydown={controls.press_key(event)}
    on.pointerdown={taps.note_press(event)}
  >
    <canvas
      role="img"
      aria-label="A beach at low tide, where tiny crabs are rolling the sand into starbursts of pellets."
      on.mount={@screen = element}
      on.pointerdown={controls.press(event)}
      on.pointermove={controls.move(event)}
      on.pointerup={controls.lift(event)}
      // Otherwise the tap that opens a card could go on to click the button that appears under it.
      on.touchend={event.prevent_default()}
      on.pointercancel={controls.cancel(event)}
      on.pointerleave={controls.leave(event)}
      on.wheel.prevent={controls.turn_wheel(event)}
    ></canvas>
    <header class="panel heading">
      <h1>"Sand Pellets at Low Tide"</h1>
      if @has_gpu == false {
        <p>"This page needs WebGPU."</p>
      } else if @report is some(report) {
        <panels.Ledger report={report}/>
      } else {
        <p>"Waiting for the tide to go out…"</p>
      }
    </header>
    if @has_gpu == true {
      <panels.Hint/>
      if @portrait is some(portrait) { <panels.Card portrait={portrait}/> }
      <panels.Toolbar can_call_tide={@report?.can_call_tide == true}/>
    }
  </main>
}
