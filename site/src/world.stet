// The beach as the page sees it: something to step and to draw.
import browser
import graphics { Frame, RenderPass }
import shading { Camera2d, Rgb, Vec2, black }
import ./burrows
import ./claims
import ./colony { Colony, longest_step }
import ./crab { Crab }
import ./daylight
import ./figures
import ./ground
import ./hand { Hand }
import ./pool_life
import ./sand { CrabId }
import ./scene { Scene }
import ./shadow
import ./shore { Shore }
import ./site { longest_walk }
import ./territory { longest_reach }
import ./tide { Sea }
import ./traces { Traces }
import ./trails
import ./viewpoint
import ./water { Water }

// The viewer arrives this many seconds after high water, when there are already patterns to see.
const head_start = 137

// The largest crab, with its legs and its shadow, is drawn within this many cells of its middle.
const crab_margin = 8

pub type World { pub readonly colony: Colony, traces: Traces, hand: Hand = Hand() }

pub fn World.new(land: Shore) -> World {
  World { colony: colony_on_arrival(land), traces: Traces(land) }
}

pub fn colony_on_arrival(land: Shore) -> Colony {
  var colony = Colony(land, 1)
  for _ in 0..steps_in(head_start) { colony.step(longest_step) }
  colony
}

fn steps_in(seconds: F32) -> Int { (seconds / longest_step).ceil().to_int_clamped() }

pub fn World.step(edit self, seconds: F32) {
  steps = steps_in(seconds)
  for _ in 0..steps {
    for passing in @hand.passing_shadows() { @colony.startle(passing) }
    @colony.step(seconds / F32(steps))
  }
}

// The traces are kept on the GPU, so they have to be made again for a new one.
pub fn World.restore_traces(edit self) {
  @traces = Traces(@colony.land)
  @traces.restore(@colony.balls(), @colony.imprints.furrows.flat_map(own => own))
}

pub fn World.call_tide(edit self) { @colony.call_tide() }

// Marks that were still waiting to be stamped would outlive the brush, so they're stamped first.
pub fn World.brush(edit self, id: CrabId) {
  @traces.stamp(@colony.take_marks())
  pellets = @colony.beach.sand.patterns[id].map(pellet => @colony.land.middle_of(pellet.at))
  furrows = @colony.imprints.furrows[id]
  @colony.brush(id)
  @traces.erase_pellets(pellets)
  @traces.erase_furrows(furrows, @colony.furrows_near(id))
}

// The hand is smaller on the sand when the viewer leans closer, though not quite in proportion.
pub fn World.move_hand(edit self, pointer: Vec2?, stroke: Vec2?, camera: Camera2d, seconds: F32) {
  @hand.follow(pointer, stroke, 6 + camera.size.length() * 0.052, seconds)
}

// The hand goes at once, since crabs would notice it fading.
pub fn World.withdraw_hand(edit self) { @hand = Hand() }

// What the viewer has chosen to see.
pub data Framing { camera: Camera2d, shows_claims: Bool, watched: CrabId? }

fn Framing.outlines(self, id: CrabId) -> Bool { @shows_claims or @watched == id }

// A crab goes no farther from its burrow than the longest spoke, or on a trip the longest walk.
fn Framing.may_show(self, crab: Crab) -> Bool {
  farthest: F32 = if crab.is_on_trip { longest_walk } else { longest_reach }
  viewpoint.is_near(@camera, crab.spoke.burrow, farthest + crab_margin)
}

pub fn World.draw(edit self, canvas: HTMLCanvasElement, framing: Framing) {
  @traces.stamp(@colony.take_marks())

  // While the tide floods, the water only hides the traces that it has reached.
  if @colony.tide.stage == :high { @traces.clear() }

  frame = Frame.new(canvas)
  pixel = framing.camera.size.y / F32(frame.height)
  scene = daylight.scene_at(@colony.tide.seconds_since_high(), @colony.time(), pixel)
  frame.render_to_screen(black, (edit pass) => @draw_layers(edit pass, framing, scene))
}

fn World.draw_layers(self, edit pass: RenderPass, framing: Framing, scene: Scene) {
  sea = Sea(@colony.tide)
  in_view = @colony.crabs.filter(crab => framing.may_show(crab))
  trails_left = @colony.trails()
  outlined = in_view.filter(crab => framing.outlines(crab.id) and not @colony.is_flooded(crab.id))

  pass.camera = framing.camera
  pass.fill(pixel => beach_color(pixel.position_2d(), @traces, sea, scene))
  trails.draw(edit pass, trails_left, sea, scene)
  claims.draw(edit pass, outlined, @colony, scene)
  burrows.draw(edit pass, in_view, trails_left, sea, scene)
  figures.draw(edit pass, in_view, scene)
  shadow.draw(edit pass, @colony.gull_shadows() + [@hand.shadow()], scene)
}

fn beach_color(at: Vec2, traces: Traces, sea: Sea, scene: Scene) -> Rgb {
  water = Water(sea, at, scene)
  bottom = water.bottom_under(at, scene)
  bare = pool_life.over(ground.surface_at(bottom, scene), bottom, scene)
  water.over(traces.over(bare, bottom, scene).mix(bare, water.smoothed), at, scene)
}
