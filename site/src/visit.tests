// Helpers for the tests that look at the picture.
import shading { Vec2, vec2 }
import test_tabs { BrowserTab, TestColor, css, open_blank_tab, wait }
import ./colony { Colony }
import ./controls
import ./crab { Crab }
import ./viewpoint { Viewpoint }
import ./world

pub const window = vec2(800, 500)

// A tab that shows the small beach. `twin` is a colony with the same seed as the page's, and
// `sight` has the page's view, so together they say where in the picture each thing should be.
pub data Visit { tab: BrowserTab, twin: Colony, sight: Viewpoint }

pub fn Visit.new() -> Visit {
  tab = open_blank_tab()
  tab.add_gpu()
  tab.resize(800, 500)
  tab.set_frame_rate(4)
  tab.visit("/?small")
  wait(250ms)

  land = controls.small_beach
  var visit = Visit { tab, twin: world.colony_on_arrival(land), sight: Viewpoint(land, window) }
  visit.play(1)
  visit
}

pub fn Visit.pixel_of(self, at: Vec2) -> (F64, F64) {
  camera = @sight.camera()
  pixel = (at - camera.top_left) / camera.size * window
  (pixel.x, pixel.y)
}

pub fn Visit.shows(self, at: Vec2) -> Bool {
  (x, y) = @pixel_of(at)
  0 < x < window.x and 0 < y < window.y
}

pub fn Visit.color_at(self, at: Vec2) -> TestColor {
  (x, y) = @pixel_of(at)
  @tab.color_at(css("canvas"), x, y)
}

// Lets the page and the twin both run for this many frames.
pub fn Visit.play(edit self, frames: Int) {
  wait(250ms * frames)
  for _ in 0..frames { @twin.step(0.25) }
}

pub fn Visit.point_at(self, at: Vec2) {
  (x, y) = @pixel_of(at)
  @tab.point_at(css("canvas"), x, y)
}

// The crabs in view that are sifting, well clear of their burrows.
pub fn Visit.crabs_at_work(self) -> List<Crab> {
  @twin.crabs.filter(
    crab => crab.activity == :sifting
      and crab.distance > 9
      and @shows(crab.at())
      and @shows(crab.spoke.burrow)
  )
}

// Nothing else on dry sand is as blue as a crab's back.
pub fn Visit.has_crab_at(self, at: Vec2) -> Bool {
  color = @color_at(at)
  color.b > color.r + 15
}

pub fn Visit.has_crab_between(self, from: Vec2, to: Vec2) -> Bool {
  List.filled_by(15, k => from.mix(to, F32(k) / 14)).any(at => @has_crab_at(at))
}

// Looks at each frame in turn, so that it can't miss something brief.
pub fn happens_within(frames: Int, is_seen: fn() -> Bool) -> Bool {
  for _ in 0..frames {
    wait(250ms)
    if is_seen() { return true }
  }

  false
}
