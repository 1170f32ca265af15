// A double tap that chooses a crab does nothing more.
import random
import shading { Vec2, vec2 }
import test_tabs { BrowserTab, css, wait }
import ./page { click_at, pause_by_key, tap_at }
import ./visit { Visit }

with test_tabs

fn paused_visit(width: Int, height: Int) -> Visit {
  visit = Visit(is_drawn: false, width: width, height: height)
  pause_by_key(visit.tab)
  visit.tab.set_frame_rate(20)
  wait(250ms)
  visit
}

test "on a phone, a double tap opens crab 50's card, and only a later tap brushes it" {
  set_time_limit(6m)
  tab = paused_visit(375, 667).tab
  tap_at(tab, 240.0, 524.0)
  wait(120ms)
  tap_at(tab, 240.0, 524.0)
  wait(1s)
  expect tab.is_visible("Crab 50") and tab.is_enabled("Brush away")
  expect tab.texts(css("summary")) == ["25,111 pellets in 138 patterns"]

  tap_at(tab, 240.0, 524.0)
  wait(250ms)
  expect tab.texts(css("summary")) == ["24,972 pellets in 137 patterns"]
}

test "a double click on crab 10 watches crab 10" {
  set_time_limit(6m)
  tab = paused_visit(800, 500).tab
  click_at(tab, 150.0, 350.0)
  wait(120ms)
  click_at(tab, 150.0, 350.0)
  wait(1s)
  expect tab.texts(css("h2")) == ["Crab 10"]
}

fn press_at(tab: BrowserTab, pixel: Vec2, is_finger: Bool) {
  if is_finger { tap_at(tab, pixel.x, pixel.y) } else { click_at(tab, pixel.x, pixel.y) }
}

// On a phone, these first taps are on the sand. The second ones are on more sand, on the card's
// two buttons once it has opened, on the counts, and on Pause, Claims and Show all.
const tap_pairs = [
  (vec2(60, 300), vec2(80, 322)),
  (vec2(343, 339), vec2(343, 339)),
  (vec2(240, 500), vec2(240, 524)),
  (vec2(100, 122), vec2(100, 93)),
  (vec2(66, 552), vec2(66, 581)),
  (vec2(160, 552), vec2(160, 581)),
  (vec2(351, 610), vec2(351, 639)),
]

test "wherever and whenever a second tap lands, the page stays as the first one left it" {
  set_time_limit(15m)
  is_finger = each(true, false)
  tab = paused_visit(375, 667).tab
  var rng = random.new(Int(is_finger))
  for (first, second) in tap_pairs {
    tab.press("escape")
    for key in ["0", "+", "+", "down", "down", "down", "left", "left", "left"] { tab.press(key) }
    wait(550ms)
    press_at(tab, first, is_finger)
    wait(50ms)
    page = tab.screen()
    expect tab.is_visible(css(".portrait"))

    wait(1ms * rng.below(450))
    press_at(tab, second, is_finger)
    wait(50ms)
    expect tab.screen() == page and tab.is_enabled("Show all")
  }
}

test "a second click is judged by when it began, however long it's held" {
  set_time_limit(6m)
  tab = paused_visit(800, 500).tab
  click_at(tab, 150.0, 350.0)
  wait(450ms)
  tab.point_at(css("canvas"), 170.0, 370.0)
  tab.pointer_down()
  wait(200ms)
  tab.pointer_up()
  wait(250ms)
  expect tab.texts(css("h2")) == ["Crab 10"]
}

test "a double click on Watch one keeps the crab that the first click found" {
  set_time_limit(10m)
  var visit = Visit(is_drawn: false)
  visit.reach_high_tide()
  visit.play_until(twin => {
    var next = copy twin
    next.step(0.25)
    twin.mover_to_watch() is some(crab) and next.mover_to_watch()?.id != crab.id
  })

  mover = visit.twin.mover_to_watch() else panic("nobody's moving")
  for _ in 0..2 {
    visit.tab.click("Watch one")
    wait(250ms)
  }

  expect visit.tab.texts(css("h2")) == ["Crab {mover.id + 1}"]
}

type Other = later | farther | by_key | after_key

test "a press that's later, farther off or by a key still works, and so does a tap just after W" {
  set_time_limit(10m)
  other = each(Other.all)
  tab = paused_visit(375, 667).tab
  if other == :after_key {
    tab.point_at(css("canvas"), 240.0, 524.0)
    tab.press("w")
  } else {
    click_at(tab, 240.0, 524.0)
  }

  wait(if other == :later { 510ms } else { 100ms })
  match other {
    :later | :after_key => click_at(tab, 240.0, 524.0)
    :farther => click_at(tab, 271.0, 524.0)
    :by_key => tab.press_in("Brush away", "enter")
  }

  wait(250ms)
  expect tab.texts(css("summary")) == ["24,972 pellets in 137 patterns"]
}

test "a click that chooses no crab doesn't hold up the next" {
  set_time_limit(6m)
  tab = paused_visit(800, 500).tab
  for _ in 0..5 { tab.press("up") }
  click_at(tab, 100.0, 115.0)  // This is in the sea, just below the counts.
  wait(100ms)
  click_at(tab, 100.0, 90.0)
  expect tab.is_visible("Together") and not tab.is_visible(css(".portrait"))
}
