// A pointer that's held still never frightens a crab.
import random
import test_tabs { BoundingBox, BrowserTab, css, wait }
import ./page { card, click_at, click_in_place, grains, open_beach, pause_by_key }
import ./visit { Visit }

with test_tabs

test "a pointer that's left over the full beach for a whole tide doesn't frighten crab 1558" {
  set_time_limit(15m)
  tab = open_beach(address: "/", width: 1280, height: 720, after: 1s)
  tab.point_at(css("canvas"), 900.0, 550.0)
  wait(263s)
  pause_by_key(tab)
  tab.press("-")
  tab.press("-")
  click_at(tab, 883.0, 565.0)
  wait(250ms)
  expect tab.is_visible("Crab 1558") and card(tab).frights == 0
}

test "a crab that's chosen by a resting pointer sifts on, until the pointer sweeps over it" {
  set_time_limit(6m)
  tab = open_beach(frame_rate: 20, after: 1s)
  tab.point_at(css("canvas"), 450.0, 300.0)
  wait(12s)
  if each(true, false) { click_in_place(tab) } else { tab.press("w") }
  wait(1s)
  expect tab.is_visible("Crab 72") and tab.is_visible("Sifting sand into pellets")
  expect card(tab).mood == "Bold" and card(tab).frights == 0

  // The crab may be anywhere along its spoke, so this goes round its burrow and then across it.
  for (x, y) in [(520.0, 340.0), (280.0, 340.0), (280.0, 150.0), (520.0, 150.0), (280.0, 340.0)] {
    tab.point_at(css("canvas"), x, y)
    wait(200ms)
  }

  expect card(tab).mood == "Wary" and card(tab).frights == 1
}

type Gesture = mouse_drags | mouse_leaves | mouse_arrives | finger_arrives | finger_leaves

test "a mouse or a finger that arrives or leaves frightens a crab, and dragging the sand doesn't" {
  set_time_limit(10m)
  gesture = each(Gesture.all)
  var visit = Visit(is_drawn: false)
  tab = visit.tab
  pause_by_key(tab)
  crab = visit.crabs_at_work().filter(crab => crab.frights == 0 and crab.distance < 16)[0]
  visit.tap_crab(crab)
  (x, y) = visit.pixel_of(crab.at())
  if gesture is :mouse_leaves | :mouse_drags {
    visit.point_at(crab.at())
  } else {
    tab.hover(css("h1"))
  }

  if gesture == :finger_leaves {
    tab.finger_down(css("canvas"), x + 20.0, y)
    tab.finger_move(css("canvas"), x, y)
  }

  // At the usual 4 frames a second, the shadow would fade out between two frames.
  tab.set_frame_rate(20)
  wait(1s)
  pause_by_key(tab)
  wait(250ms)
  expect card(tab).frights == 0

  match gesture {
    :mouse_arrives => visit.point_at(crab.at())
    :mouse_leaves => tab.hover(css("h1"))
    :finger_arrives => tab.finger_down(css("canvas"), x, y)
    :finger_leaves => tab.finger_up()
    :mouse_drags => {
      tab.pointer_down()
      tab.point_at(css("canvas"), x - 150.0, y + 50.0)
      tab.pointer_up()
    }
  }

  wait(750ms)
  expect card(tab).frights == if gesture == :mouse_drags { 0 } else { 1 }
}

// ## Comparing the beach with a twin that has no viewer

// Nobody notices a pointer arrive while the beach is paused. At the usual 4 frames a second, a
// shadow would fade out between two frames.
fn rest_pointer(tab: BrowserTab, x: F64, y: F64) {
  pause_by_key(tab)
  for _ in 0..2 { tab.press("escape") }  // The button's tooltip may take the first.
  tab.set_frame_rate(8)
  wait(250ms)
  tab.point_at(css("canvas"), x, y)
  wait(1s)
  pause_by_key(tab)
}

// One fright changes what a crab rolls, so the count of grains would give it away.
fn plays_undisturbed(edit visit: Visit, frames: Int) -> Bool {
  wait(125ms * frames)
  for _ in 0..frames { visit.twin.step(0.125) }
  grains(visit.tab).in_pellets == visit.twin.beach.sand.grains_in_pellets
}

test "nobody is frightened as a card opens under a resting pointer, or Escape takes its shadow" {
  set_time_limit(10m)
  var visit = Visit(is_drawn: false)
  visit.tab.press_in(css("summary"), "enter")

  // There's a crab at work under each of these.
  (x, y, is_under_card) = each((610.0, 230.0, true), (335.0, 354.0, false))
  rest_pointer(visit.tab, x, y)
  if not is_under_card {
    visit.tab.press("escape")
    expect plays_undisturbed(edit visit, 8)
  }

  click_in_place(visit.tab)
  expect plays_undisturbed(edit visit, 8) and visit.tab.is_visible(css(".portrait"))
}

// All that a viewer can do without moving the pointer, apart from brushing and changing the pace.
type Act = move_view | turn_wheel | click | watch_by_key | escape | resize | show_all | watch_one

// Each step is slow in a browser, so the acts are drawn from one seed.
test "whatever the view does under a resting pointer, the beach is as it would be with no viewer" {
  set_time_limit(15m)
  var visit = Visit(is_drawn: false), rng = random.new(1)
  tab = visit.tab
  tab.press_in(css("summary"), "enter")
  for round in 0..6 {
    // Every other time, it's where the card opens.
    (x, y) = (F64(330 + round % 2 * 230 + rng.below(210)), F64(20 + rng.below(200)))
    rest_pointer(tab, x, y)
    var acts = List.filled_by(Act.all.size, index => Act.all[index])
    rng.shuffle(edit acts)
    for act in acts {
      perform(tab, act, x, y, edit rng)
      expect plays_undisturbed(edit visit, 2 + rng.below(8))
    }

    // The later rounds are in the second tide, when there are movers to follow.
    if round == 3 {
      tab.press_in("Call the tide", "enter")
      visit.twin.call_tide()
      while not visit.twin.crabs.any(crab => crab.is_on_trip) {
        expect plays_undisturbed(edit visit, 16)
      }
    }
  }
}

fn perform(tab: BrowserTab, act: Act, x: F64, y: F64, edit rng: random.Rng) {
  under_pointer = BoundingBox { x, y, width: 1.0, height: 1.0 }
  is_covered = tab.bounding_boxes(css(".panel")).any(panel => panel.overlaps(under_pointer))
  match act {
    :move_view => tab.press(["left", "right", "up", "down", "+", "-", "0"][rng.below(7)])
    :turn_wheel => if not is_covered {
      tab.point_at(css("canvas"), x, y)
      tab.scroll_by(css("canvas"), 0.0, F64(rng.below(600) - 300))
    }
    :click => if not is_covered { click_in_place(tab) }
    :watch_by_key => tab.press("w")
    :escape => tab.press("escape")
    :resize => tab.resize(800 + rng.below(200), 500 + rng.below(200))
    :show_all => if tab.is_enabled("Show all") { tab.press_in("Show all", "enter") }
    :watch_one => if tab.is_visible("Watch one") { tab.press_in("Watch one", "enter") }
  }
}
