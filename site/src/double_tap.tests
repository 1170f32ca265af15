// A double tap that chooses a crab does nothing more.
import test_tabs { css, wait }
import ./visit { Visit, click_at, pause_by_key, tap_at }

with test_tabs

fn paused_visit(width: Int, height: Int) -> Visit {
  visit = Visit(is_drawn: false, width: width, height: height)
  pause_by_key(visit.tab)
  visit.tab.set_frame_rate(20)
  wait(250ms)
  visit
}

test "on a phone, a double tap opens crab 50's card, and only a later tap brushes it" {
  set_time_limit(6m)
  tab = paused_visit(375, 667).tab
  tap_at(tab, 240.0, 524.0)
  wait(120ms)
  tap_at(tab, 240.0, 524.0)
  wait(1s)
  expect tab.is_visible("Crab 50") and tab.is_enabled("Brush away")
  expect tab.texts(css("summary")) == ["25,111 pellets in 138 patterns"]

  tap_at(tab, 240.0, 524.0)
  wait(250ms)
  expect tab.texts(css("summary")) == ["24,972 pellets in 137 patterns"]
}

test "a double click on crab 10 watches crab 10" {
  set_time_limit(6m)
  tab = paused_visit(800, 500).tab
  click_at(tab, 150.0, 350.0)
  wait(120ms)
  click_at(tab, 150.0, 350.0)
  wait(1s)
  expect tab.texts(css("h2")) == ["Crab 10"]
}
