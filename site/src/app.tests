import shading { vec2 }
import test_tabs { wait }
import ./visit { Visit }

with test_tabs

test "pellets are drawn where the crabs dropped them, before and after zooming in" {
  set_time_limit(2m)
  var visit = Visit()
  pellets = visit.twin.take_marks().filter(mark => mark.grains > 120).map(mark => mark.pellet)
  expect visit.color_at(vec2(500, 150)).r < 200
  for _ in 0..2 {
    expect pellets.filter(at => visit.shows(at))[..12].count(at => visit.color_at(at).r > 200) >= 10
    visit.tab.click("Zoom in")
    visit.sight.zoom_by(2.0)
    wait(1s)
  }
}
