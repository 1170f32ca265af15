import shading { vec2 }
import test_tabs { wait }
import ./visit { Visit }

with test_tabs

test "pellets are drawn where the crabs dropped them, before and after zooming in" {
  set_time_limit(2m)
  var visit = Visit()
  pellets = visit.twin.take_marks().filter(mark => mark.grains > 120).map(mark => mark.pellet)
  expect visit.color_at(vec2(500, 150)).r < 200
  for _ in 0..2 {
    expect pellets.filter(at => visit.shows(at))[..12].count(at => visit.color_at(at).r > 200) >= 10
    visit.tab.click("Zoom in")
    visit.sight.zoom_by(2.0)
    wait(1s)
  }
}

test "a crab has a blue back, and leaves a dark burrow behind it" {
  set_time_limit(2m)
  var visit = Visit()
  visit.catch_up()
  crabs = visit.twin.crabs.filter(
    crab => crab.activity == :sifting
      and crab.distance > 9
      and visit.shows(crab.at())
      and visit.shows(crab.spoke.burrow)
  )
  expect crabs.size > 5
  for crab in crabs[..5] {
    back = visit.color_at(crab.at())
    expect back.b > back.r
    expect visit.color_at(crab.spoke.burrow).r < 70
  }
}
