// Helpers for the tests that look at the picture.
import shading { Vec2, vec2 }
import test_tabs { BrowserTab, TestColor, css, open_blank_tab, wait }
import ./colony { Colony }
import ./controls
import ./viewpoint { Viewpoint }
import ./world

pub const window = vec2(800, 500)

// A tab that shows the small beach. `twin` is a colony with the same seed as the page's, and
// `sight` has the page's view, so together they say where in the picture each thing should be.
pub data Visit { tab: BrowserTab, twin: Colony, sight: Viewpoint }

pub fn Visit.new() -> Visit {
  tab = open_blank_tab()
  tab.add_gpu()
  tab.resize(800, 500)
  tab.set_frame_rate(4)
  tab.visit("/?small")
  wait(500ms)

  land = controls.small_beach
  Visit { tab, twin: world.colony_on_arrival(land), sight: Viewpoint(land, window) }
}

pub fn Visit.pixel_of(self, at: Vec2) -> (F64, F64) {
  camera = @sight.camera()
  pixel = (at - camera.top_left) / camera.size * window
  (pixel.x, pixel.y)
}

pub fn Visit.shows(self, at: Vec2) -> Bool {
  (x, y) = @pixel_of(at)
  0 < x < window.x and 0 < y < window.y
}

pub fn Visit.color_at(self, at: Vec2) -> TestColor {
  (x, y) = @pixel_of(at)
  @tab.color_at(css("canvas"), x, y)
}

// Gives the twin the steps that the page has taken since it opened.
pub fn Visit.catch_up(edit self) { @twin.step(0.25) }
