// A visit to the page, with a twin of its colony that keeps step. Tests ask the twin what the
// panels should say and the picture should show, and where to press.
import shading { Vec2, vec2 }
import test_tabs { BrowserTab, TestColor, css, wait }
import ./colony { Colony }
import ./crab { Crab, Mark }
import ./page { open_beach }
import ./shore { full_beach, small_beach }
import ./viewpoint { Cover, Viewpoint }
import ./world

// `twin` is a colony with the same seed as the page's, and `sight` has the page's view, so together
// they say where in the picture each thing should be.
pub data Visit {
  tab: BrowserTab,
  twin: Colony,
  first_marks: List<Mark>,
  sight: Viewpoint,
  window: Vec2,
  is_drawn: Bool,
}

// The pellets so far are all stamped in the first frame, so they're missing if that isn't drawn.
// A test that only reads the panels is far quicker if nothing `is_drawn`.
pub fn Visit.new(
  has_pellets: Bool = true,
  is_drawn: Bool = true,
  width: Int = 800,
  height: Int = 500,
  is_full: Bool = false,
) -> Visit {
  (address, land) = if is_full { ("/", full_beach) } else { ("/?small", small_beach) }
  tab = open_beach(
    address: address,
    width: width,
    height: height,
    is_drawn: has_pellets and is_drawn,
    is_motion_reduced: true,  // Otherwise the view would move with the tide.
    after: 0s,
  )

  window = vec2(F32(width), F32(height))
  var twin = world.colony_on_arrival(land)
  first_marks = twin.take_marks()
  var visit = Visit {
    tab,
    twin,
    first_marks: first_marks[..3000],
    sight: Viewpoint(land, window),
    window,
    is_drawn,
  }

  visit.play(2)
  visit
}

pub fn Visit.pixel_of(self, at: Vec2) -> (F64, F64) {
  camera = @sight.camera()
  pixel = (at - camera.top_left) / camera.size * @window
  (pixel.x, pixel.y)
}

pub fn Visit.shows(self, at: Vec2) -> Bool {
  (x, y) = @pixel_of(at)
  0 < x < @window.x and 0 < y < @window.y
}

pub fn Visit.shows_uncovered(self, at: Vec2) -> Bool {
  @shows(at)
    and @twin.crabs.all(crab => (crab.at() - at).length() > 6)
    and not @twin.gull_shadows()[0].covers(at)
}

pub fn Visit.color_at(self, at: Vec2) -> TestColor {
  (x, y) = @pixel_of(at)
  @tab.color_at(css("canvas"), x, y)
}

// Lets the page and the twin both run for this many frames.
pub fn Visit.play(edit self, frames: Int, steps_per_frame: Int = 1) {
  @skip_ahead(250ms * frames)
  for _ in 0..frames * steps_per_frame { @twin.step(0.25) }
}

// Plays until the twin says so.
pub fn Visit.play_until(edit self, is_over: fn(Colony) -> Bool) {
  var frames = 0
  while not is_over(@twin) {
    @twin.step(0.25)
    frames += 1
  }

  @skip_ahead(250ms * frames)
}

// Calls the first tide, and hurries on until it's high. Nothing is drawn.
pub fn Visit.reach_high_tide(edit self) {
  @tab.set_gpu_drawing(false)
  @tab.click("Call the tide")
  @twin.call_tide()
  @tab.click("Hurry")
  wait(250ms * 70)
  for _ in 0..70 * 5 { @twin.step(0.25) }
  @tab.click("Hurry")
  expect @twin.tide.stage == :high
}

pub fn Visit.point_at(self, at: Vec2) {
  (x, y) = @pixel_of(at)
  @tab.point_at(css("canvas"), x, y)
}

// Moves the shadow by holding keys down. It starts in the middle, and goes 20 pixels at a time.
pub fn Visit.steer_to(self, at: Vec2) {
  (x, y) = @pixel_of(at)
  @tab.set_gpu_drawing(false)
  @tab.key_down("shift")
  for (pixels, back, forth) in [
    (x - @window.x / 2, "left", "right"),
    (y - @window.y / 2, "up", "down"),
  ] {
    (key, steps) =
      (if pixels < 0 { back } else { forth }, (pixels.abs() / 20).round().to_int_clamped())
    if steps == 0 { continue }

    @tab.key_down(key)
    for _ in 1..steps { @tab.key_repeat(key) }
    @tab.key_up(key)
  }

  @tab.key_up("shift")
}

pub fn Visit.tap_crab(edit self, crab: Crab) {
  @point_at(crab.at())
  @tab.pointer_down()
  @tab.pointer_up()
  @sight.watch(crab.id, crab.spoke.burrow)
  @skip_ahead(1s)
}

// Follows a crab as the page should, and says whether it then has no panel or button near it.
pub fn Visit.follows_in_the_clear(edit self, crab: Crab) -> Bool {
  at = crab.whereabouts()
  covers = @tab.bounding_boxes(css(".heading, .portrait, .toolbar, button")).map(box => Cover {
    top_left: vec2(F32(box.x), F32(box.y)),
    bottom_right: vec2(F32(box.x + box.width), F32(box.y + box.height)),
  })

  @sight.keep_in_sight(at, covers, crab.is_on_trip)
  (x, y) = @pixel_of(at)
  pixel = vec2(F32(x), F32(y))
  @shows(at)
    and covers.all(
      cover => (pixel - pixel.max(cover.top_left).min(cover.bottom_right)).length() > 25
    )
}

// The crabs in view that are sifting, well clear of their burrows.
pub fn Visit.crabs_at_work(self) -> List<Crab> {
  @twin.crabs.filter(
    crab => crab.activity == :sifting
      and crab.distance > 9
      and @shows(crab.at())
      and @shows(crab.spoke.burrow)
  )
}

// Nothing else on dry sand is as blue as a crab's back. A lane comes near, but is greener.
pub fn Visit.has_crab_at(self, at: Vec2) -> Bool {
  color = @color_at(at)
  color.b > color.r + 15 and color.g < color.b + 30
}

pub fn Visit.has_crab_between(self, from: Vec2, to: Vec2) -> Bool {
  List.filled_by(15, k => from.mix(to, F32(k) / 14)).any(at => @has_crab_at(at))
}

// Looks at each frame in turn, so that it can't miss something brief.
pub fn happens_within(frames: Int, is_seen: fn() -> Bool) -> Bool {
  for _ in 0..frames {
    wait(250ms)
    if is_seen() { return true }
  }

  false
}

// Drawing is slow in a test, so this only draws the last two frames of a wait.
pub fn Visit.skip_ahead(self, time: Duration) {
  @tab.set_gpu_drawing(false)
  if time > 500ms { wait(time - 500ms) }
  @tab.set_gpu_drawing(@is_drawn)
  wait(min(time, 500ms))
}

// A dozen of the larger pellets in view. They're early ones, which no crab is standing over.
pub fn Visit.sample_pellets(self) -> List<Vec2> {
  @first_marks
    .filter(mark => mark.grains > 120 and @shows(mark.pellet))
    .map(mark => mark.pellet)[..12]
}

// Pellets are paler than any sand.
pub fn Visit.has_pellet_at(self, at: Vec2) -> Bool { @color_at(at).r > 205 }
