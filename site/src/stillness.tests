// A pointer that's held still never frightens a crab.
import test_tabs { BrowserTab, css, wait }
import ./visit { click_at, click_in_place, open_undrawn, pause_by_key }

with test_tabs

fn mood_and_frights(tab: BrowserTab) -> (Text, Text) {
  facts = tab.texts(css(".portrait dd"))
  (facts[0], facts[2])
}

test "a pointer that's left over the full beach for a whole tide doesn't frighten crab 1558" {
  set_time_limit(15m)
  tab = open_undrawn("/", 1280, 720, 4)
  wait(1s)
  tab.point_at(css("canvas"), 900.0, 550.0)
  wait(263s)
  pause_by_key(tab)
  tab.press("-")
  tab.press("-")
  click_at(tab, 883.0, 565.0)
  wait(250ms)
  expect tab.is_visible("Crab 1558") and mood_and_frights(tab).1 == "0"
}

test "a crab that's chosen by a resting pointer sifts on, until the pointer sweeps over it" {
  set_time_limit(6m)
  tab = open_undrawn("/?small", 800, 500, 20)
  wait(1s)
  tab.point_at(css("canvas"), 450.0, 300.0)
  wait(12s)
  if each(true, false) { click_in_place(tab) } else { tab.press("w") }
  wait(1s)
  expect tab.is_visible("Crab 72") and tab.is_visible("Sifting sand into pellets")
  expect mood_and_frights(tab) == ("Bold", "0")

  for (x, y) in [(200.0, 300.0), (400.0, 130.0), (520.0, 300.0)] {
    tab.point_at(css("canvas"), x, y)
    wait(200ms)
  }

  expect mood_and_frights(tab) == ("Wary", "1")
}
