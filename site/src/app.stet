// The page: it steps the world and draws it on each frame.
import browser
import gpu
import graphics
import shading { Camera2d, vec2 }
import ./controls
import ./panels
import ./report { Portrait, Report }
import ./requests
import ./world { Framing, World }

const most_pixels = 2_600_000

var screen: HTMLCanvasElement? = none
var has_gpu: Bool? = none
var gpus_found = 0
var report: Report? = none
var portrait: Portrait? = none

// A browser may take its GPU away, as after a long sleep, and then have none for a while.
task find_gpu {
  loop {
    @has_gpu = await gpu.start()
    if @has_gpu == true {
      @gpus_found += 1
      await gpu.lost()
      @has_gpu = none
    }

    await sleep(2s)
  }
}

task play {
  run while @gpus_found > 0 and @screen is some(canvas)

  var world = World(controls.land), camera = controls.sight.camera()
  var gpu_in_use = @gpus_found
  var last_frame = await Window.next_frame()
  loop {
    now = await Window.next_frame()

    // A hidden tab gets no frames, so the gap is limited.
    seconds = F32(min(now - last_frame, 250.0) / 1000.0)
    last_frame = now

    // The beach stands still while there's no GPU to draw it.
    if @has_gpu != true { continue }
    if replace(edit gpu_in_use, @gpus_found) != @gpus_found { world.restore_traces() }

    pass_input(edit world, camera, seconds)
    world.step(seconds * requests.pace.rate)
    @report = Report(world.colony)
    @portrait = controls.watched.map(id => Portrait(world.colony, id))

    controls.move_camera(edit camera, world.colony, seconds)
    graphics.resize_to_display(canvas, most_pixels)
    world.draw(canvas, Framing {
      camera,
      shows_claims: requests.shows_claims,
      watched: controls.watched,
    })
  }
}

fn pass_input(edit world: World, camera: Camera2d, seconds: F32) {
  asked = requests.take_waiting()

  // The shadow is taken away first, so that it can't startle the crab.
  if asked.watch_mover and world.colony.mover_to_watch() is some(mover) {
    controls.withdraw()
    world.withdraw_hand()
    controls.watch(mover)
  }

  // Two frames can come at the same instant, and a stroke then waits for the next.
  if seconds > 0 {
    world.move_hand(controls.place_pointed_at(camera), controls.take_stroke(), camera, seconds)
  }

  if asked.call_tide { world.call_tide() }
  if asked.brush is some(id) { world.brush(id) }
  controls.answer_picks(at => world.colony.crab_near(at))
}

fn listen_to_pointers() {
  // This hears the moves over panels. It can't be a handler on <main>, since an element that hears
  // both presses and moves takes the pointer from the buttons inside it.
  window.on_pointermove(event => controls.track(vec2(F32(event.client_x), F32(event.client_y))))

  // These come before any control's own handler, so no control has to think about double taps. A
  // mousedown would move the focus to a button, or select a word of the card.
  window.on_mousedown(event => drop_if_repeated(event), capture: true)
  window.on_click(event => drop_if_repeated(event), capture: true)
}

// `detail` is 0 if a key made the click.
fn drop_if_repeated(event: MouseEvent) {
  if event.detail == 0 or controls.may_press_button() { return }

  event.prevent_default()
  event.stop_propagation()
}

view Page() {
  <main
    class="light"
    on.mount={listen_to_pointers()}
    on.keydown={controls.press_key(event)}
    on.pointerdown={controls.note_press(event)}
  >
    <canvas
      role="img"
      aria-label="A beach at low tide, where tiny crabs are rolling the sand into starbursts of pellets."
      on.mount={@screen = element}
      on.pointerdown={controls.press(event)}
      on.pointermove={controls.move(event)}
      on.pointerup={controls.lift(event)}
      // Otherwise the tap that opens a card could go on to click the button that appears under it.
      on.touchend={event.prevent_default()}
      on.pointercancel={controls.cancel(event)}
      on.pointerleave={controls.leave(event)}
      on.wheel.prevent={controls.turn_wheel(event)}
    ></canvas>
    <header class="panel heading">
      <h1>"Sand Pellets at Low Tide"</h1>
      if @has_gpu == false {
        <p>"This page needs WebGPU."</p>
      } else if @report is some(report) {
        <panels.Ledger report={report}/>
      } else {
        <p>"Waiting for the tide to go out…"</p>
      }
    </header>
    if @has_gpu == true {
      <panels.Hint/>
      if @portrait is some(portrait) { <panels.Card portrait={portrait}/> }
      <panels.Toolbar can_call_tide={@report?.can_call_tide == true}/>
    }
  </main>
}
