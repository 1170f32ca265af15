// The beach as the page sees it: something to step and to draw.
import browser
import graphics { Frame }
import shading { Camera2d, Vec2, black }
import ./burrows
import ./figures
import ./viewpoint
import ./colony { Colony, longest_step }
import ./ground
import ./hand { Hand }
import ./shadow
import ./daylight
import ./pool_life
import ./shore { Shore }
import ./traces { Traces }
import ./water { Sea }

// The viewer arrives this many seconds after high water, when there are already patterns to see.
const head_start = 135

pub type World { pub readonly colony: Colony, traces: Traces, hand: Hand = Hand() }

pub fn World.new(land: Shore) -> World {
  World { colony: colony_on_arrival(land), traces: Traces(land) }
}

pub fn colony_on_arrival(land: Shore) -> Colony {
  var colony = Colony(land, 1)
  for _ in 0..head_start * 4 { colony.step(0.25) }
  colony
}

pub fn World.step(edit self, seconds: F32) {
  steps = (seconds / longest_step).ceil().to_int_clamped()
  for _ in 0..steps {
    if @hand.is_passing() { @colony.startle(@hand.shadow()) }
    @colony.step(seconds / F32(steps))
  }
}

pub fn World.call_tide(edit self) { @colony.tide.call() }

// The hand is smaller on the sand when the viewer leans closer, though not quite in proportion.
pub fn World.move_hand(edit self, pointer: Vec2?, camera: Camera2d, seconds: F32) {
  @hand.follow(pointer, 6 + camera.size.length() * 0.052, seconds)
}

pub fn World.draw(edit self, canvas: HTMLCanvasElement, camera: Camera2d) {
  @traces.stamp(@colony.take_marks())
  if @colony.tide.stage == :high { @traces.clear() }

  frame = Frame.new(canvas)
  pixel_size = camera.size.y / F32(frame.height)
  scene = daylight.scene_at(@colony.tide.seconds_since_high(), @colony.time(), pixel_size)
  sea = Sea(@colony.tide)
  frame.render_to_screen(black, (edit pass) => {
    pass.camera = camera
    pass.fill(pixel => {
      at = pixel.position_2d()
      water = sea.water_at(at, scene)
      bottom = water.bottom_under(at, scene)
      bare = pool_life.over(ground.surface_at(bottom, scene), bottom, scene)
      water.over(@traces.over(bare, bottom, scene).mix(bare, water.smoothed), at, scene)
    })

    in_view = @colony.crabs.filter(crab => viewpoint.is_near(camera, crab.spoke.burrow, 50))
    burrows.draw(edit pass, in_view, sea, scene)
    figures.draw(edit pass, in_view, scene)
    shadow.draw(edit pass, @colony.gull_shadows() + [@hand.shadow()], scene)
  })
}
