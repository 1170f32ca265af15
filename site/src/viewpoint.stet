// The part of the beach that the window shows.
import shading { Camera2d, Vec2, smoothstep, vec2 }
import extra/gestures { Motion }
import extra/zoomable/zoom { Extent, Zoom }
import ./sand { CrabId }
import ./shore { Shore }
import ./tide { Tide, low_level }

// These are how many cells fit along the side of a square that has the window's area.
const opening_span = 300
const one_crab_span = 130
const closest_span = 45

const opening_middle = vec2(510, 232)

// A watched crab is kept this many pixels from any panel, or as many of them as there's room for.
const elbow_rooms: List<F32> = [56, 28, 14, 0]

// A part of the window that's hidden by a panel or a button.
pub data Cover { top_left: Vec2, bottom_right: Vec2 }

// `window` is in CSS pixels. At a scale of 1 the beach just covers it. It `is_steered` once the
// viewer has moved it, and `is_leaning` over the `watched` crab until they move it again. Its
// `overhang` is how many cells it has gone past the beach's edge to show that crab, and it
// `is_centered` on the crab for as long as a trip lasts.
pub type Viewpoint {
  land: Vec2,
  window: Vec2,
  zoom: Zoom = Zoom(),
  is_steered: Bool = false,
  pub readonly watched: CrabId? = none,
  pub readonly is_leaning: Bool = false,
  is_centered: Bool = false,
  overhang: Vec2 = Vec2.zero(),
}
  // The view is only past the beach's edge while a crab is watched.
  claim @watched is not none or @overhang == Vec2.zero()

pub fn Viewpoint.new(land: Shore, window: Vec2) -> Viewpoint {
  var viewpoint = Viewpoint { land: land.size(), window }
  viewpoint.resize(window)
  viewpoint.look_at(opening_middle, opening_span)
  viewpoint
}

pub fn Viewpoint.resize(edit self, window: Vec2) {
  @window = window.max(vec2(1, 1))
  @keep_on_beach()
}

fn Viewpoint.look_at(edit self, at: Vec2, span: F32) {
  @zoom = Zoom(@scale_for(span), at.x / @land.x, at.y / @land.y)
  @keep_on_beach()
}

// The view for someone who only watches. It draws back ahead of the flood until it takes in the
// whole beach, and follows the ebb down again.
pub fn Viewpoint.watch_tide(edit self, tide: Tide) {
  if @is_steered { return }

  distance: F32 = match tide.stage {
    :ebbing => smoothstep(1, 0.55, tide.progress())
    :low => 0
    :flooding => smoothstep(0.08, 0.42, tide.progress())
    :high => 1
  }

  middle = opening_middle + vec2(1.5, 1.2) * (tide.level() - low_level)
  @look_at(middle, opening_span * F32(@scale_for(opening_span)).pow(distance))
}

pub fn Viewpoint.follow(edit self, motion: Motion) {
  (@is_steered, @is_leaning, @overhang) = (true, false, Vec2.zero())
  @move(motion)
}

pub fn Viewpoint.lean_over(edit self, crab: CrabId, at: Vec2) {
  @watched = crab
  (@is_steered, @is_leaning, @overhang) = (true, true, Vec2.zero())
  @look_at(at, one_crab_span)
}

pub fn Viewpoint.stop_watching(edit self) {
  (@watched, @is_leaning, @overhang) = (none, false, Vec2.zero())
}

// Slides the view just far enough to show a place clear of the covers. If it's to be centered, it
// goes as near to the window's middle as they allow.
pub fn Viewpoint.keep_in_sight(edit self, at: Vec2, covers: [Cover], is_centered: Bool) {
  require @watched is not none

  (@is_leaning, @is_centered) = (true, is_centered)
  before = @camera()
  var camera = copy before
  if is_centered { camera.top_left = at - camera.size / 2 }
  camera.top_left += @slide_to_show(at, camera, covers)
  if camera == before { return }

  middle = (camera.top_left + camera.size / 2) / @land
  (@zoom, @overhang) = (Zoom(@zoom.scale, middle.x, middle.y), Vec2.zero())
  @keep_on_beach()
  @overhang = camera.top_left - @camera().top_left
}

// How many cells a camera has to slide by, to show a place in this window clear of the covers.
pub fn Viewpoint.slide_to_show(self, at: Vec2, camera: Camera2d, covers: [Cover]) -> Vec2 {
  pixel = (at - camera.top_left) / camera.size * @window
  for room in elbow_rooms {
    if @nearest_clear(pixel, covers, room) is some(clear) {
      return (pixel - clear) / @window * camera.size
    }
  }

  Vec2.zero()
}

// The nearest pixel that has this much room from the covers and the window's edges. In each
// direction, it's either level with the given pixel or just beside one of those.
fn Viewpoint.nearest_clear(self, pixel: Vec2, covers: [Cover], room: F32) -> Vec2? {
  (first, last) = (vec2(room, room), @window - room)
  padded = covers.map(cover => Cover {
    top_left: cover.top_left - room,
    bottom_right: cover.bottom_right + room,
  })

  guides = padded.flat_map(cover => [cover.top_left, cover.bottom_right]) + [pixel, first, last]
  guides
    .flat_map(across => guides.map(down => vec2(across.x, down.y)))
    .filter(at => at.max(first).min(last) == at and not padded.any(cover => cover.hides(at)))
    .min_by(at => (at - pixel).length_squared())
}

fn Cover.hides(self, pixel: Vec2) -> Bool {
  @top_left.x < pixel.x < @bottom_right.x and @top_left.y < pixel.y < @bottom_right.y
}

pub fn Viewpoint.zoom_by(edit self, factor: F64) {
  @follow(Motion { x: @window.x / 2, y: @window.y / 2, scale: factor })
}

fn Viewpoint.move(edit self, motion: Motion) {
  picture = @land * @pixels_per_cell()
  (across, down) = (Extent(@window.x, picture.x), Extent(@window.y, picture.y))
  @zoom.follow(motion, across, down, @scale_for(closest_span))
}

// Even a motion that goes nowhere is stopped by the beach's edges.
fn Viewpoint.keep_on_beach(edit self) { @move(Motion { x: @window.x / 2, y: @window.y / 2 }) }

// Gestures would leave a key to the control that has the focus, but none here has a use for these.
pub fn Viewpoint.press(edit self, event: KeyEvent) {
  for_view = KeyEvent { ..event, target_is_self: true }
  if gestures.key(for_view, @window.x, @window.y) is some(motion) { @follow(motion) }
}

pub fn Viewpoint.can_zoom_in(self) -> Bool { @zoom.scale < @scale_for(closest_span) }

// Zooming out also brings the view back from past the edge, unless a trip would take it there
// again.
pub fn Viewpoint.can_zoom_out(self) -> Bool {
  @zoom.scale > 1.001 or (@overhang.length() > 0.01 and not @is_centered)
}

pub fn Viewpoint.camera(self) -> Camera2d {
  size = @window / (@pixels_per_cell() * F32(@zoom.scale))
  Camera2d { top_left: vec2(F32(@zoom.x), F32(@zoom.y)) * @land - size / 2 + @overhang, size }
}

pub fn Viewpoint.place_under(self, pixel: Vec2) -> Vec2 { @place_shown_by(@camera(), pixel) }

// The same for a camera that may still be gliding to this view.
pub fn Viewpoint.place_shown_by(self, camera: Camera2d, pixel: Vec2) -> Vec2 {
  camera.top_left + camera.size * pixel / @window
}

fn Viewpoint.pixels_per_cell(self) -> F32 { (@window / @land).max_abs_component() }

fn Viewpoint.scale_for(self, span: F32) -> F64 {
  (@window.x * @window.y).sqrt() / (span * @pixels_per_cell())
}

// Moves a camera toward its goal, by as much as suits this many seconds.
pub fn glide(edit camera: Camera2d, goal: Camera2d, seconds: F32) {
  amount = 1 - (seconds * -12).exp()
  camera.top_left = camera.top_left.mix(goal.top_left, amount)
  camera.size = camera.size.mix(goal.size, amount)
}

// Whether a place is in the picture, or within `margin` of it.
pub fn is_near(camera: Camera2d, at: Vec2, margin: F32) -> Bool {
  (x, y) = (at.x - camera.top_left.x, at.y - camera.top_left.y)
  -margin < x < camera.size.x + margin and -margin < y < camera.size.y + margin
}
