// No pellet is washed away before the water in the picture has reached it.
import shading { Vec2, vec2 }
import test_tabs { css, role, wait }
import ./colony { Colony }
import ./controls
import ./daylight
import ./viewpoint { Viewpoint }
import ./visit { Visit, click_at, open_undrawn }
import ./water { Sea }
import ./world

// The shaders work out the water with this same function.
fn is_under_sea(at: Vec2, colony: Colony) -> Bool {
  scene = daylight.scene_at(colony.tide.seconds_since_high(), colony.time(), 0.2)
  Sea(colony.tide).water_at(at, scene).sea_depth > 0
}

test "crab 1182's pellets are counted, drawn and there to brush while some are ahead of the surf"
    with test_tabs {
  set_time_limit(20m)
  (land, window) = (controls.full_beach, vec2(800, 500))
  tab = open_undrawn("/", 800, 500, 4)
  var visit = Visit {
    tab,
    twin: world.colony_on_arrival(land),
    first_marks: [],
    sight: Viewpoint(land, window),
    window,
    is_drawn: false,
  }

  visit.play(2)
  tab.click(role(:button, "Pause"))
  tab.click("Show all")
  click_at(tab, 708.9, 282.7)
  visit.sight.lean_over(1181, visit.twin.crabs[1181].spoke.burrow)
  tab.click("Call the tide")
  visit.twin.call_tide()
  own = visit.twin.beach.sand.patterns[1181].map(pellet => land.middle_of(pellet.at))
  visit.play(177)
  tab.click(role(:button, "Pause"))
  ahead = own.filter(at => visit.shows(at) and not is_under_sea(at - vec2(0, 3), visit.twin))
  expect tab.is_visible("Crab 1182") and ahead.size > 20 and tab.is_enabled("Brush away")

  tab.lose_gpu(missing_for: 1s)
  wait(2500ms)
  visit.is_drawn = true
  visit.skip_ahead(500ms)
  before = ahead.map(at => visit.color_at(at))
  patterns = visit.twin.beach.sand.patterns.filter(pattern => not pattern.is_empty())
  pellets = patterns.sum(pattern => pattern.size)
  expect tab.texts(css("summary"))
    == ["{pellets.with_commas()} pellets in {patterns.size.with_commas()} patterns"]

  // A pellet is paler than the sand that's left once it has been brushed away.
  tab.click("Brush away")
  visit.skip_ahead(250ms)
  for index, at in ahead { expect before[index].r > visit.color_at(at).r + 10 }
  expect tab.texts(css("summary"))
    == ["{(pellets - 272).with_commas()} pellets in {(patterns.size - 1).with_commas()} patterns"]
}
