// The mouse, the fingers and the keys, as one pointer that casts the viewer's shadow. Its methods
// keep where it is in step with how far the viewer has moved it, which is all that crabs notice.
import shading { Vec2, vec2 }
import extra/gestures
import ./viewpoint { Viewpoint }

// The shadow is at `pixel`, unless there's none on the beach. `last_seen` is where a mouse or a
// finger last was, even over a panel. `stroke` is how far the viewer has moved the pointer over the
// sand since it was last taken, and is none if they've held it still.
pub type Pointer {
  pub readonly pixel: Vec2? = none,
  last_seen: Vec2 = Vec2.zero(),
  stroke: Vec2? = none,
  presses: gestures.Pointers = gestures.Pointers(),
}

pub fn Pointer.new() -> Pointer { Pointer {} }

pub fn Pointer.take_stroke(edit self) -> Vec2? { @stroke.take() }

pub fn pixel_of(event: PointerEvent) -> Vec2 { vec2(F32(event.x), F32(event.y)) }

// This has to hear every move in the window, after the beach has heard its own.
pub fn Pointer.track(edit self, pixel: Vec2) { @last_seen = pixel }

pub fn Pointer.press(edit self, event: PointerEvent, sight: Viewpoint) {
  if event.button != 0 { return }

  @presses.press(event)
  @point(event, sight)
}

// A finger can't hover, so dragging one moves the shadow and not the view.
pub fn Pointer.move(edit self, event: PointerEvent, edit sight: Viewpoint) {
  @point(event, sight)
  motion = @presses.move(event) else return
  if event.touch and motion.pointer_count <= 1 { return }

  // Sand that's dragged along with the pointer isn't swept over.
  before = sight.place_under(pixel_of(event))
  sight.steer(motion)
  @add_stroke(sight.place_under(pixel_of(event)) - before)
}

// Returns the pixel that was tapped or clicked, unless the press was a drag or a pinch.
pub fn Pointer.lift(edit self, event: PointerEvent) -> Vec2? {
  if @presses.lift(event) { @pixel } else { none }
}

pub fn Pointer.cancel(edit self, event: PointerEvent) { @presses.cancel(event) }

// A pointer that leaves sweeps over no sand, but crabs should notice its shadow go. A stroke of
// zero tells them that the viewer did that, and not a panel that opened under a resting mouse.
pub fn Pointer.leave(edit self, event: PointerEvent) {
  if @has_moved(event) { @add_stroke(Vec2.zero()) }
  @withdraw()
}

// Takes the shadow away with no stroke, so that nobody notices.
pub fn Pointer.withdraw(edit self) { @pixel = none }

// The keys move the shadow, and leave the mouse where it is.
pub fn Pointer.slide(edit self, from: Vec2, to: Vec2, sight: Viewpoint) {
  @sweep(from, to, sight)
  @pixel = to
}

// Two fingers are moving the view, and cast no shadow.
fn Pointer.point(edit self, event: PointerEvent, sight: Viewpoint) {
  if @has_moved(event) { @sweep(@pixel else @last_seen, pixel_of(event), sight) }
  @pixel = if @presses.count() < 2 { pixel_of(event) } else { none }
  @last_seen = pixel_of(event)
}

// A mouse that's held still has events too, as when it's clicked or a panel opens under it.
fn Pointer.has_moved(self, event: PointerEvent) -> Bool {
  event.touch or event.pen or pixel_of(event) != @last_seen
}

fn Pointer.sweep(edit self, from: Vec2, to: Vec2, sight: Viewpoint) {
  @add_stroke(sight.place_under(to) - sight.place_under(from))
}

fn Pointer.add_stroke(edit self, way: Vec2) { @stroke = (@stroke else Vec2.zero()) + way }
