// The part of the beach that the window shows, and how that moves.
import shading { Camera2d, Vec2, smoothstep, vec2 }
import extra/gestures { Motion }
import extra/zoomable/zoom { Extent, Zoom }
import ./crab { Crab }
import ./sand { CrabId }
import ./shore { Shore }
import ./tide { Tide, low_level }

// These are how many cells fit along the side of a square that has the window's area.
const opening_span = 300
const one_crab_span = 130
const closest_span = 45

const opening_middle = vec2(510, 232)

// A watched crab is kept this many pixels from any panel, or as many of them as there's room for.
const elbow_rooms: List<F32> = [56, 28, 14, 0]

// A part of the window that's hidden by a panel or a button.
pub data Cover { top_left: Vec2, bottom_right: Vec2 }

// What the view is doing. An `overhang` is how many cells it has gone past the beach's edge to show
// the watched crab.
type Mode =
  | following_tide                             // The viewer hasn't moved it or chosen a crab yet.
  | still                                      // It's where the viewer left it.
  | over_burrow(crab: CrabId, overhang: Vec2)  // It keeps the burrow clear of the panels.
  | on_trip(crab: CrabId, overhang: Vec2)      // It's centered on a crab that's moving house.
  | looking_away(crab: CrabId)                 // The viewer has moved it, but is still watching.

// `window` is in CSS pixels. At a scale of 1 the beach just covers it.
pub type Viewpoint { land: Vec2, window: Vec2, zoom: Zoom = Zoom(), mode: Mode = :following_tide }
  // The view is only past the beach's edge while a crab is watched. Mode's cases see to that today,
  // and this holds any new case to it.
  claim @watched() is not none or @overhang() == Vec2.zero()

pub fn Viewpoint.new(land: Shore, window: Vec2) -> Viewpoint {
  var viewpoint = Viewpoint { land: land.size(), window }
  viewpoint.resize(window)
  viewpoint.look_at(opening_middle, opening_span)
  viewpoint
}

pub fn Viewpoint.resize(edit self, window: Vec2) {
  @window = window.max(vec2(1, 1))
  @keep_on_beach()
}

pub fn Viewpoint.watched(self) -> CrabId? {
  match @mode {
    :over_burrow(crab, _) | :on_trip(crab, _) | :looking_away(crab) => crab
    :following_tide | :still => none
  }
}

fn Viewpoint.overhang(self) -> Vec2 {
  match @mode {
    :over_burrow(_, overhang) | :on_trip(_, overhang) => overhang
    :following_tide | :still | :looking_away(_) => Vec2.zero()
  }
}

fn Viewpoint.look_at(edit self, at: Vec2, span: F32) {
  @zoom = Zoom(@scale_for(span), at.x / @land.x, at.y / @land.y)
  @keep_on_beach()
}

fn Viewpoint.move(edit self, motion: Motion) {
  picture = @land * @pixels_per_cell()
  (across, down) = (Extent(@window.x, picture.x), Extent(@window.y, picture.y))
  @zoom.follow(motion, across, down, @scale_for(closest_span))
}

// Even a motion that goes nowhere is stopped by the beach's edges.
fn Viewpoint.keep_on_beach(edit self) { @move(Motion { x: @window.x / 2, y: @window.y / 2 }) }

// ## What the viewer does

pub fn Viewpoint.watch(edit self, crab: CrabId, at: Vec2) {
  @mode = :over_burrow(crab, Vec2.zero())
  @look_at(at, one_crab_span)
}

pub fn Viewpoint.stop_watching(edit self) {
  claim @watched() is none and @overhang() == Vec2.zero()

  if @watched() is not none { @mode = :still }
}

pub fn Viewpoint.steer(edit self, motion: Motion) {
  claim @watched() == old @watched() and @overhang() == Vec2.zero()

  @mode = if @watched() is some(crab) { :looking_away(crab) } else { :still }
  @move(motion)
}

pub fn Viewpoint.zoom_by(edit self, factor: F64) {
  @steer(Motion { x: @window.x / 2, y: @window.y / 2, scale: factor })
}

// Gestures would leave a key to the control that has the focus, but none here has a use for these.
pub fn Viewpoint.press(edit self, event: KeyEvent) {
  for_view = KeyEvent { ..event, target_is_self: true }
  if gestures.key(for_view, @window.x, @window.y) is some(motion) { @steer(motion) }
}

pub fn Viewpoint.can_zoom_in(self) -> Bool { @zoom.scale < @scale_for(closest_span) }

// Zooming out also brings the view back from past the edge, unless a trip would take it there
// again.
pub fn Viewpoint.can_zoom_out(self) -> Bool {
  @zoom.scale > 1.001 or (@mode is :over_burrow(_, overhang) and overhang.length() > 0.01)
}

// ## What it does by itself

// The view for someone who leaves it alone. It draws back ahead of the flood until it takes in
// the whole beach, and follows the ebb down again.
pub fn Viewpoint.follow_tide(edit self, tide: Tide) {
  if @mode != :following_tide { return }

  distance: F32 = match tide.stage {
    :ebbing => smoothstep(1, 0.55, tide.progress())
    :low => 0
    :flooding => smoothstep(0.08, 0.42, tide.progress())
    :high => 1
  }

  middle = opening_middle + vec2(1.5, 1.2) * (tide.level() - low_level)
  @look_at(middle, opening_span * F32(@scale_for(opening_span)).pow(distance))
}

// Takes the picture's camera one frame nearer to this view. First the view goes along with a
// watched crab that's moving house, or keeps its burrow in sight unless the viewer has looked away.
// Measuring the covers makes the browser lay out the page, so that's only done for such a crab.
pub fn Viewpoint.move_camera(
  edit self,
  edit camera: Camera2d,
  crabs: [Crab],
  seconds: F32,
  measure_covers: fn() -> List<Cover>,
) {
  var covers = List<Cover>()
  if @watched() is some(id) and (crabs[id].is_on_trip or @mode is not :looking_away(_)) {
    covers = measure_covers()
    @keep_in_sight(crabs[id].whereabouts(), covers, crabs[id].is_on_trip)
  }

  glide(edit camera, @camera(), seconds)

  // A crab that's running, or hurried, would outpace the glide.
  if @mode is :on_trip(id, _) {
    camera.top_left += @slide_to_show(crabs[id].whereabouts(), camera, covers)
  }
}

// Moves a camera toward its goal, by as much as suits this many seconds.
fn glide(edit camera: Camera2d, goal: Camera2d, seconds: F32) {
  amount = 1 - (seconds * -12).exp()
  camera.top_left = camera.top_left.mix(goal.top_left, amount)
  camera.size = camera.size.mix(goal.size, amount)
}

// Slides the view just far enough to show the watched crab's place clear of the covers. On a trip,
// that goes as near to the window's middle as they allow.
pub fn Viewpoint.keep_in_sight(edit self, at: Vec2, covers: [Cover], is_on_trip: Bool) {
  crab = @watched() else panic("no crab is watched")
  before = @camera()
  var camera = copy before, overhang = @overhang()
  if is_on_trip { camera.top_left = at - camera.size / 2 }
  camera.top_left += @slide_to_show(at, camera, covers)
  if camera != before {
    middle = (camera.top_left + camera.size / 2) / @land
    @zoom = Zoom(@zoom.scale, middle.x, middle.y)
    @keep_on_beach()
    overhang = camera.top_left - @camera_on_beach().top_left
  }

  @mode = if is_on_trip { :on_trip(crab, overhang) } else { :over_burrow(crab, overhang) }
}

// How many cells a camera has to slide by, to show a place in this window clear of the covers.
fn Viewpoint.slide_to_show(self, at: Vec2, camera: Camera2d, covers: [Cover]) -> Vec2 {
  pixel = (at - camera.top_left) / camera.size * @window
  for room in elbow_rooms {
    if @nearest_clear(pixel, covers, room) is some(clear) {
      return (pixel - clear) / @window * camera.size
    }
  }

  Vec2.zero()
}

// The nearest pixel that has this much room from the covers and the window's edges. In each
// direction, it's either level with the given pixel or just beside one of those.
fn Viewpoint.nearest_clear(self, pixel: Vec2, covers: [Cover], room: F32) -> Vec2? {
  (first, last) = (vec2(room, room), @window - room)
  padded = covers.map(cover => Cover {
    top_left: cover.top_left - room,
    bottom_right: cover.bottom_right + room,
  })

  guides = padded.flat_map(cover => [cover.top_left, cover.bottom_right]) + [pixel, first, last]
  guides
    .flat_map(across => guides.map(down => vec2(across.x, down.y)))
    .filter(at => at.max(first).min(last) == at and not padded.any(cover => cover.hides(at)))
    .min_by(at => (at - pixel).length_squared())
}

fn Cover.hides(self, pixel: Vec2) -> Bool {
  @top_left.x < pixel.x < @bottom_right.x and @top_left.y < pixel.y < @bottom_right.y
}

// ## What it shows

pub fn Viewpoint.camera(self) -> Camera2d {
  on_beach = @camera_on_beach()
  Camera2d { ..on_beach, top_left: on_beach.top_left + @overhang() }
}

fn Viewpoint.camera_on_beach(self) -> Camera2d {
  size = @window / (@pixels_per_cell() * F32(@zoom.scale))
  Camera2d { top_left: vec2(F32(@zoom.x), F32(@zoom.y)) * @land - size / 2, size }
}

pub fn Viewpoint.place_under(self, pixel: Vec2) -> Vec2 { @place_shown_by(@camera(), pixel) }

// The same for a camera that may still be gliding to this view.
pub fn Viewpoint.place_shown_by(self, camera: Camera2d, pixel: Vec2) -> Vec2 {
  camera.top_left + camera.size * pixel / @window
}

fn Viewpoint.pixels_per_cell(self) -> F32 { (@window / @land).max_abs_component() }

fn Viewpoint.scale_for(self, span: F32) -> F64 {
  (@window.x * @window.y).sqrt() / (span * @pixels_per_cell())
}

// Whether a place is in the picture, or within `margin` of it.
pub fn is_near(camera: Camera2d, at: Vec2, margin: F32) -> Bool {
  (x, y) = (at.x - camera.top_left.x, at.y - camera.top_left.y)
  -margin < x < camera.size.x + margin and -margin < y < camera.size.y + margin
}
