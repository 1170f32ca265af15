// No pellet is washed away before the water in the picture has reached it.
import random
import shading { vec2 }
import test_tabs { css, role, wait }
import ./colony { Colony }
import ./page { click_at }
import ./shore { Shore }
import ./trials { are_under_sea, cove, run_for, watch_flood }
import ./visit { Visit }
import ./world

test "crab 1182's pellets are counted, drawn and there to brush while some are ahead of the surf"
    with test_tabs {
  set_time_limit(20m)
  var visit = Visit(is_drawn: false, is_full: true)
  (tab, land) = (visit.tab, visit.twin.land)
  tab.click(role(:button, "Pause"))
  tab.click("Show all")
  click_at(tab, 708.9, 282.7)
  visit.sight.watch(1181, visit.twin.crabs[1181].spoke.burrow)
  tab.click("Call the tide")
  visit.twin.call_tide()
  own = visit.twin.beach.sand.patterns[1181].map(pellet => land.middle_of(pellet.at))
  visit.play(177)
  tab.click(role(:button, "Pause"))
  ahead = own.filter(at => visit.shows(at) and not are_under_sea([at - vec2(0, 3)], visit.twin))
  expect tab.is_visible("Crab 1182") and ahead.size > 20 and tab.is_enabled("Brush away")

  // The new GPU's first frame puts the pellets back, so that one has to be drawn.
  tab.lose_gpu(missing_for: 1s)
  tab.set_gpu_drawing(true)
  wait(2500ms)
  before = ahead.map(at => visit.color_at(at))
  patterns = visit.twin.beach.sand.patterns.filter(pattern => not pattern.is_empty())
  pellets = patterns.sum(pattern => pattern.size)
  expect tab.texts(css("summary"))
    == ["{pellets.with_commas()} pellets in {patterns.size.with_commas()} patterns"]

  // A pellet is paler than the sand that's left once it has been brushed away.
  tab.click("Brush away")
  wait(250ms)
  for index, at in ahead { expect before[index].r > visit.color_at(at).r + 10 }
  expect tab.texts(css("summary"))
    == ["{(pellets - 272).with_commas()} pellets in {(patterns.size - 1).with_commas()} patterns"]
}

test "the flood catches no crab out, and washes no pellet that it hasn't reached" (seed: u8) {
  var colony = Colony(cove, seed)
  run_for(edit colony, 270)
  watch_flood(edit colony, (edit now) => {
    now.step(0.25)
    for crab in now.crabs {
      expect crab.activity == :hiding or shore.height(crab.at()) > now.tide.level()
    }
  })
}

test "on either beach, called or not, a flood takes each pattern once it's under the sea" {
  set_time_limit(10m)
  var colony = world.colony_on_arrival(each(shore.small_beach, shore.full_beach))
  if each(true, false) { colony.call_tide() }
  watch_flood(edit colony, (edit now) => now.step(0.25))
}

// The taller the beach, the faster it floods and the farther its waves swing.
type Rows = Int where 300 <= it <= 3000

test "so it does on a beach of any height, whatever the frame rate and wherever the waves are" (
  rows: Rows,
  seed: u32,
) {
  set_time_limit(5m)
  var colony = Colony(Shore { columns: 100, rows }, seed), rng = random.new(seed)
  for _ in 0..400 + rng.below(200) { colony.step(0.25) }
  colony.call_tide()
  watch_flood(edit colony, (edit now) => now.step(F32(0.02 + rng.float() * 0.23)))
}
