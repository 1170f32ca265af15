// The pointer and the view, and how the page's events move them.
import browser
import shading { Camera2d, Vec2, vec2 }
import extra/gestures
import widgets/shortcuts { Command }
import ./colony { Colony }
import ./crab { Crab }
import ./pointer { Pointer }
import ./shore { full_beach, small_beach }
import ./taps
import ./viewpoint { Cover, Viewpoint }

pub var land = if Window.address().ends_with("?small") { small_beach } else { full_beach }
pub var sight = Viewpoint(@land, window_size())
pub live watched = @sight.watched()

var pointer = Pointer()
var keys = shortcuts.Listener()

// ## The mouse and fingers

// This hears the moves over panels. It can't be a handler on <main>, since an element that hears
// both presses and moves takes the pointer from the buttons inside it.
pub fn track_pointer() {
  window.on_pointermove(event => @pointer.track(vec2(F32(event.client_x), F32(event.client_y))))
}

pub fn press(event: PointerEvent) { @pointer.press(event, @sight) }

pub fn move(event: PointerEvent) { @pointer.move(event, edit @sight) }

pub fn lift(event: PointerEvent) {
  if @pointer.lift(event) is some(pixel) { taps.pick_by_tap(@sight.place_under(pixel), event) }
}

pub fn cancel(event: PointerEvent) { @pointer.cancel(event) }

pub fn leave(event: PointerEvent) { @pointer.leave(event) }

pub fn turn_wheel(event: PointerEvent) { @sight.steer(gestures.wheel(event, always_zooms: true)) }

pub fn withdraw() { @pointer.withdraw() }

pub fn take_stroke() -> Vec2? { @pointer.take_stroke() }

pub fn place_pointed_at(camera: Camera2d) -> Vec2? {
  @sight.place_shown_by(camera, try @pointer.pixel)
}

// ## The keys

// A key moves the shadow by this many pixels.
const nudge_length = 20

type Shortcut = nudge(Vec2) | watch | withdraw

const commands = [
  Command { id: Shortcut.nudge(vec2(-1, 0)), label: "Move your shadow left", keys: "shift+left" },
  Command { id: Shortcut.nudge(vec2(1, 0)), label: "Move your shadow right", keys: "shift+right" },
  Command { id: Shortcut.nudge(vec2(0, -1)), label: "Move your shadow up", keys: "shift+up" },
  Command { id: Shortcut.nudge(vec2(0, 1)), label: "Move your shadow down", keys: "shift+down" },
  Command { id: Shortcut.watch, label: "Watch the nearest crab", keys: "w" },
  Command { id: Shortcut.withdraw, label: "Leave the crabs alone", keys: "escape" },
]

// The keys do a pointer's work. They start from the middle of the window if there's no pointer.
pub fn press_key(event: KeyEvent) {
  pixel = @pointer.pixel else window_size() / 2
  match @keys.press(event, commands) {
    some(:nudge(way)) => {
      nudged = (pixel + way * nudge_length).max(Vec2.zero()).min(window_size())
      @pointer.slide(pixel, nudged, @sight)
    }
    some(:watch) => taps.pick_by_key(@sight.place_under(pixel))
    some(:withdraw) => {
      stop_watching()
      withdraw()
    }
    none => @sight.press(event)
  }
}

// ## The view

fn window_size() -> Vec2 {
  (width, height) = Window.size()
  vec2(F32(width), F32(height))
}

task follow_window {
  loop {
    await Window.wait_for(["resize"])
    @sight.resize(window_size())
  }
}

pub fn watch(crab: Crab) { @sight.watch(crab.id, crab.whereabouts()) }

pub fn stop_watching() { @sight.stop_watching() }

pub fn zoom_by(factor: F64) { @sight.zoom_by(factor) }

pub fn move_camera(edit camera: Camera2d, colony: Colony, seconds: F32) {
  // The setting can change during a visit, so this asks each time.
  if not Window.matches_media("(prefers-reduced-motion: reduce)") {
    @sight.follow_tide(colony.tide)
  }

  @sight.move_camera(edit camera, colony.crabs, seconds, () => measure_covers())
}

fn measure_covers() -> List<Cover> {
  document.query_selector_all(".panel:not(.hint), button:not(.panel *)").map(element => {
    box = element.get_bounding_client_rect()
    Cover {
      top_left: vec2(F32(box.left), F32(box.top)),
      bottom_right: vec2(F32(box.right), F32(box.bottom)),
    }
  })
}
