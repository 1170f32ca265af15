// Where the page's view goes by itself.
import shading { vec2 }
import test_tabs { css, wait }
import ./page { click_at, pause_by_key }
import ./visit { Visit }

with test_tabs

// Whether the page's view is the visit's `sight`. It clicks where that has a crab, to find out.
fn has_view_of_sight(visit: Visit) -> Bool {
  crab = visit.twin.crabs
      .filter(crab => visit.shows(crab.spoke.burrow))
      .min_by(crab => (crab.spoke.burrow - visit.sight.place_under(vec2(150, 380))).length())
    else panic("there's no crab in view")

  (x, y) = visit.pixel_of(crab.spoke.burrow)
  click_at(visit.tab, x, y)
  wait(250ms)
  visit.tab.texts(css("h2")) == ["Crab {crab.id + 1}"]
}

type WayBack = show_all | stop_watching | escape

test "once a mover has settled past the beach's edge, the whole beach can be brought back" {
  set_time_limit(15m)
  way_back = each(WayBack.all)
  var visit = Visit(is_drawn: false)
  visit.reach_high_tide()
  visit.play_until(twin => twin.mover_to_watch() is some(crab) and crab.activity == :moving)
  visit.tab.click("Watch one")
  visit.play(1)
  visit.tab.click("Show all")
  visit.play(1)
  expect visit.tab.is_visible("Crab 98") and visit.tab.is_disabled("Show all")

  visit.play_until(twin => twin.crabs[97].moves == 1)
  match way_back {
    :show_all => {
      expect visit.tab.is_enabled("Show all")
      visit.tab.click("Show all")
    }
    :stop_watching => visit.tab.click("Stop watching")
    :escape => visit.tab.press("escape")
  }

  pause_by_key(visit.tab)
  wait(1s)
  visit.sight.zoom_by(0.0)
  expect visit.tab.is_disabled("Show all") and has_view_of_sight(visit)
}

test "reduced motion keeps the view still from when it's turned on, and until it's turned off" {
  set_time_limit(10m)
  var visit = Visit(is_drawn: false)
  visit.tab.set_reduced_motion(false)
  visit.tab.reload()
  wait(500ms)
  visit.tab.set_reduced_motion(true)
  visit.tab.click("Call the tide")
  wait(45s)
  if each(true, false) {
    visit.tab.set_reduced_motion(false)
    wait(1s)
    visit.sight.zoom_by(0.0)
    expect visit.tab.is_disabled("Zoom out")
  }

  expect has_view_of_sight(visit)
}

// Each of these is what the viewer does, six seconds apart, while a called flood comes in.
type Change = reduce | allow | zoom | nothing

test "the view follows the tide just while motion is allowed and the viewer hasn't moved it" {
  set_time_limit(10m)
  changes: List<Change> = each(
    [:allow, :nothing, :nothing, :nothing, :reduce, :nothing, :nothing],
    [:allow, :reduce, :nothing, :allow, :nothing, :reduce, :nothing],
    [:zoom, :allow, :nothing, :nothing, :nothing, :nothing, :nothing],
    [:allow, :nothing, :reduce, :zoom, :allow, :nothing, :nothing],
  )

  var visit = Visit(is_drawn: false), is_reduced = true
  visit.tab.click("Call the tide")
  visit.twin.call_tide()
  for change in changes {
    if change is :reduce | :allow {
      is_reduced = change == :reduce
      visit.tab.set_reduced_motion(is_reduced)
    }

    if change == :zoom {
      visit.tab.click("Zoom in")
      visit.sight.zoom_by(2.0)
    }

    visit.play(6 * 4)
    if not is_reduced { visit.sight.follow_tide(visit.twin.tide) }
  }

  expect has_view_of_sight(visit)
}
