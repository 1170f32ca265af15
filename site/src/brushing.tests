// "Brush away", as the viewer sees it on the page.
import shading { Vec2 }
import test_tabs { TestColor, css, role, wait }
import ./colony { Colony }
import ./crab { Crab }
import ./page { Counts, Grains, card, counts, grains }
import ./visit { Visit }

with test_tabs

test "on a paused beach, brushing changes the top panel's counts, and leaves the card as it was" {
  set_time_limit(12m)
  var visit = Visit(has_pellets: false)
  visit.tab.click(role(:button, "Pause"))
  crab = visit.crabs_at_work()[0]
  visit.tap_crab(crab)
  visit.tab.set_gpu_drawing(false)
  visit.tab.click(css("summary"))
  (counts_before, grains_before) = (counts(visit.tab), grains(visit.tab))
  (story, time) = (card(visit.tab), visit.tab.texts(css(".tide")))
  pellets = visit.twin.beach.sand.patterns[crab.id]
  brushed = pellets.sum(pellet => pellet.grains)

  visit.tab.click("Brush away")
  wait(250ms)
  expect counts(visit.tab) == Counts {
    pellets: counts_before.pellets - pellets.size,
    patterns: counts_before.patterns - 1,
  }

  expect grains(visit.tab) == Grains {
    in_pellets: grains_before.in_pellets - brushed,
    on_beach: grains_before.on_beach + brushed,
    together: 115_200_000,
  }

  wait(3s)
  expect card(visit.tab) == story and story.pellets == pellets.size
  expect visit.tab.is_disabled("Brush away") and visit.tab.texts(css(".tide")) == time
}

test "on a phone, the button is in view and clear of the burrow, and a tap or the keys press it" {
  set_time_limit(12m)
  var visit = Visit(has_pellets: false, width: 375, height: 667)
  visit.tab.click(role(:button, "Pause"))
  crab = visit.crabs_at_work().first_where(crab => {
    visit.twin.beach.lanes[crab.id].left_to_sift() > 5 and 150 < visit.pixel_of(crab.at()).1 < 450
  }) else panic("nobody has far to go")

  (x, y) = visit.pixel_of(crab.at())
  visit.tab.finger_down(css("canvas"), x, y)
  visit.tab.finger_up()
  visit.sight.watch(crab.id, crab.spoke.burrow)
  visit.skip_ahead(1500ms)
  expect visit.follows_in_the_clear(crab) and visit.color_at(crab.spoke.burrow).r < 70
  button = visit.tab.bounding_box("Brush away")
  expect 0 <= button.x <= 375.0 - button.width and 0 <= button.y <= 667.0 - button.height
  expect not visit.tab.bounding_boxes(css(".heading, .toolbar")).any(box => box.overlaps(button))

  visit.tab.set_gpu_drawing(false)
  patterns = counts(visit.tab).patterns
  visit.tab.tap("Brush away")
  wait(250ms)
  expect counts(visit.tab).patterns == patterns - 1 and visit.tab.is_disabled("Brush away")

  visit.tab.click(role(:button, "Pause"))
  wait(1s)
  visit.tab.click(role(:button, "Pause"))
  patterns_again = counts(visit.tab).patterns
  for _ in 0..visit.tab.count(css("button, summary")) + 2 {
    if not visit.tab.is_focused("Brush away") { visit.tab.press("tab") }
  }

  visit.tab.press("enter")
  wait(250ms)
  expect counts(visit.tab).patterns == patterns_again - 1 and visit.tab.is_disabled("Brush away")
  expect card(visit.tab).frights == crab.frights

  visit.tab.press("0")
  expect visit.tab.is_disabled("Zoom out")
  visit.tab.press("+")
  expect not visit.tab.is_disabled("Zoom out")

  // The card scrolls in a window that's too short for it.
  visit.tab.resize(568, 320)
  expect visit.tab.bounding_box(css(".portrait")).y >= 0
}

// ## The picture

fn pellets_of(crab: Crab, colony: Colony) -> List<Vec2> {
  colony.beach.sand.patterns[crab.id].map(pellet => colony.land.middle_of(pellet.at))
}

// A place for each cell that a crab has sifted, where the scrape is deepest.
fn scrapes_of(crab: Crab, colony: Colony) -> List<Vec2> {
  colony.imprints.furrows[crab.id].flat_map(furrow => {
    steps = (furrow.to - furrow.from).max_abs_component().round().to_int_clamped()
    List.filled_by(steps, step => furrow.from.mix(furrow.to, F32(step + 1) / F32(steps)))
  })
}

fn is_near(at: Vec2, places: [Vec2], gap: F32) -> Bool {
  places.any(place => (place - at).length() < gap)
}

fn is_in_claim(at: Vec2, owner: Crab, colony: Colony) -> Bool {
  offset = at - owner.spoke.burrow
  colony.territories.limit(owner.id, offset.normalize_or_zero(), offset.length() + 1.5).1 is none
}

// Two crabs whose scrapes overlap, of which the first has pellets in the second's claim.
fn tangled_pair(colony: Colony) -> (Crab, Crab) {
  for first in colony.crabs {
    for neighbor in colony.territories.neighbors[first.id] {
      second = colony.crabs[neighbor.crab]
      theirs = scrapes_of(second, colony)
      if pellets_of(first, colony).count(at => is_in_claim(at, second, colony)) >= 3
          and scrapes_of(first, colony).count(at => is_near(at, theirs, 1.5)) >= 2 {
        return (first, second)
      }
    }
  }

  panic("no two starbursts touch")
}

fn watch_while_paused(edit visit: Visit, crab: Crab) {
  visit.tab.set_gpu_drawing(false)
  visit.tab.click(role(:button, "Pause"))
  visit.tab.click("Show all")
  visit.sight.zoom_by(0.0)
  visit.tap_crab(crab)
  visit.tab.hover(css("h1"))
  visit.skip_ahead(1s)
  expect visit.tab.is_visible("Crab {crab.id + 1}")
}

fn colors(visit: Visit, places: [Vec2]) -> List<TestColor> {
  expect places.size >= 2
  places.map(at => visit.color_at(at))
}

fn brush(edit visit: Visit, crab: Crab) {
  visit.tab.click("Brush away")
  visit.twin.brush(crab.id)
}

// These places, as they'd look if the viewer watched this crab on a beach with no marks at all.
fn bare_colors(crab: Crab, places: [Vec2]) -> List<TestColor> {
  var visit = Visit(has_pellets: false)
  watch_while_paused(edit visit, crab)
  seen = colors(visit, places)
  visit.tab.close()
  seen
}

test "where starbursts touch, only the brushed one leaves the picture, and a new GPU leaves it out" {
  set_time_limit(15m)
  var visit = Visit()
  twin = copy visit.twin
  (first, second) = tangled_pair(twin)
  own = pellets_of(first, twin) + scrapes_of(first, twin)
  others = twin.crabs
    .filter(crab => crab.id != first.id and (crab.at() - first.at()).length() < 150)
    .flat_map(crab => pellets_of(crab, twin) + scrapes_of(crab, twin))

  // A mark and its shadow show for less than three cells around it.
  apart = own.filter(at => {
    not is_near(at, others, 3) and not is_near(at, [first.at(), first.spoke.burrow], 7)
  })

  strays = apart.filter(at => is_in_claim(at, second, twin))
  gone = strays + apart.chunks(12).map(dozen => dozen[0])
  kept = (pellets_of(second, twin) + scrapes_of(second, twin)).filter(
    at => is_near(at, own, 5) and not is_near(at, own, 3)
  )
  shared = scrapes_of(second, twin).filter(at => is_near(at, scrapes_of(first, twin), 1.5))
  expect strays.size >= 2 and kept.size > 10

  watch_while_paused(edit visit, first)
  (gone_before, kept_before) = (colors(visit, gone), colors(visit, kept))
  brush(edit visit, first)
  visit.skip_ahead(250ms)
  (gone_after, shared_after) = (colors(visit, gone), colors(visit, shared))
  counted = counts(visit.tab)
  expect colors(visit, kept) == kept_before

  visit.tab.lose_gpu(missing_for: 1s)
  wait(2500ms)
  visit.skip_ahead(500ms)
  expect colors(visit, gone) == gone_after and counts(visit.tab) == counted
  shared_restored = colors(visit, shared)
  visit.tab.close()

  bare = bare_colors(first, gone + shared)
  expect gone_after == bare[..gone.size]
  for index, color in gone_before { expect color != bare[index] }
  for index, color in bare[gone.size..] {
    expect shared_after[index].r < color.r - 12

    // The new GPU never had the first's scrapes. Its pellets' shadows fall a little differently.
    expect (shared_after[index].r - shared_restored[index].r).abs() <= 2
  }
}

test "a crab that's brushed as it sifts leaves new pellets in the picture, for a second press to take" {
  set_time_limit(12m)
  var visit = Visit()
  crab = visit.twin.crabs.first_where(crab => {
    crab.activity == :sifting and visit.twin.beach.lanes[crab.id].left_to_sift() == 5
  }) else panic("nobody has five cells to go")

  watch_while_paused(edit visit, crab)
  _ = visit.twin.take_marks()
  visit.tab.click(role(:button, "Pause"))
  brush(edit visit, crab)
  while visit.twin.crabs[crab.id].activity == :sifting { visit.play(1) }
  visit.play_until(twin => not twin.crabs[crab.id].is_out())
  visit.tab.click(role(:button, "Pause"))
  expect card(visit.tab).pellets == crab.hunger.meal + 5 and card(visit.tab).frights == crab.frights

  // A watched crab's outline would lie over the end of its spoke.
  visit.tab.click("Stop watching")
  visit.skip_ahead(250ms)

  cells = visit.twin.beach.sand.patterns[crab.id].map(pellet => pellet.at)
  pellets = visit.twin.take_marks()
    .map(mark => mark.pellet)
    .filter(at => visit.twin.land.cell_at(at) is some(cell) and cells.has(cell))
  expect pellets.size == 5 and pellets.all(at => visit.has_pellet_at(at))

  before = counts(visit.tab)
  visit.tap_crab(visit.twin.crabs[crab.id])
  brush(edit visit, crab)
  visit.tab.click("Stop watching")
  visit.skip_ahead(250ms)
  expect counts(visit.tab).pellets == before.pellets - 5
  expect not pellets.any(at => visit.has_pellet_at(at))
}

test "a mover can't be brushed until it has rolled a pellet, and then its trail and its hole stay" {
  set_time_limit(12m)
  var visit = Visit(has_pellets: false)
  visit.reach_high_tide()
  visit.play_until(twin => twin.mover_to_watch() is some(crab) and crab.activity == :moving)
  mover = visit.twin.mover_to_watch() else panic("nobody's moving")
  visit.tab.click("Watch one")
  visit.play(1)
  expect visit.tab.is_visible("Moving house") and visit.tab.is_disabled("Brush away")

  visit.play_until(twin => twin.crabs[mover.id].hunger.meal == 12)
  visit.tab.press("escape")
  settled = visit.twin.crabs[mover.id]
  watch_while_paused(edit visit, settled)

  // Footprints lie on both sides of the walk from the dimple to the new hole.
  (dimple, hole) = (mover.spoke.burrow, settled.spoke.burrow)
  ahead = (hole - dimple).normalize_or_zero()
  pace = List.filled_by(6, k => {
    hole - ahead * (12 + F32(k) * 0.4) + ahead.perpendicular() * (mover.size * 1.3)
  })

  before = colors(visit, [dimple, hole] + pace)
  reds = before[2..].map(color => color.r).sorted()
  expect before[0].r < visit.color_at(dimple - ahead * 5).r - 10
  expect before[1].r < 70 and reds[0] < reds[5] - 10

  brush(edit visit, settled)
  visit.skip_ahead(250ms)
  expect colors(visit, [dimple, hole] + pace) == before
  expect visit.tab.is_disabled("Brush away") and card(visit.tab).moves == 1
}

test "a new GPU draws a beach that has no pellets or furrows to put back" {
  set_time_limit(12m)
  var visit = Visit(has_pellets: false)
  visit.reach_high_tide()
  visit.tab.click(role(:button, "Pause"))
  visit.skip_ahead(500ms)
  places = visit.sample_pellets()
  before = colors(visit, places)
  visit.tab.lose_gpu(missing_for: 1s)
  wait(2500ms)
  visit.skip_ahead(500ms)
  expect colors(visit, places) == before and visit.tab.browser_messages().is_empty()
}
