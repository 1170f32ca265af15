// What brushing does to a colony. brushing.tests tries the button on the page.
import ./colony { keep_home, replace_pellets, send, shoreline, street, two_neighbors }
import ./report { Portrait, Report }
import ./shore
import ./trials { middle, rooms_of, run_until, trail_ends }

test "brushing pellets of 60, 100 and 140 grains puts 300 back on the small beach" {
  var colony = street([middle(500, 400), middle(660, 400)], hungry: 0, land: shore.small_beach)
  run_until(edit colony, now => now.crabs[0].hunger.meal == 3)
  replace_pellets(edit colony, 0, [60, 100, 140])

  before = Report(colony)
  expect Portrait(colony, 0).can_brush
  colony.brush(0)
  (after, card) = (Report(colony), Portrait(colony, 0))
  expect (after.pellets, after.patterns) == (before.pellets - 3, before.patterns - 1)
  expect after.grains_in_pellets == before.grains_in_pellets - 300
  expect after.grains_on_beach == before.grains_on_beach + 300
  expect after.grains_in_pellets + after.grains_on_beach == 115_200_000
  expect card.pellets == 3 and not card.can_brush
}

test "a crab that's brushed with five cells to go rolls those five, and a second brush takes them" {
  var colony = street([middle(500, 400), middle(660, 400)], hungry: 0)
  run_until(
    edit colony,
    now => now.crabs[0].hunger.meal > 0 and now.beach.lanes[0].left_to_sift() == 5,
  )
  (crab, lane) = (colony.crabs[0], colony.beach.lanes[0])
  colony.brush(0)
  expect colony.crabs[0] == crab and colony.beach.sand.patterns[0].is_empty()

  run_until(edit colony, now => now.crabs[0].activity != :sifting)
  expect colony.crabs[0].activity == :walking_home and colony.crabs[0].frights == crab.frights
  expect colony.beach.sand.patterns[0].map(pellet => pellet.from) == lane.cells[lane.next..]

  before = colony.beach.sand.patterns.sum(pattern => pattern.size)
  colony.brush(0)
  expect colony.beach.sand.patterns.sum(pattern => pattern.size) == before - 5
  expect colony.crabs[0].hunger.meal == crab.hunger.meal + 5
}

test "300 pellets that are brushed away before the flood are still a meal, where the median is 458" {
  var colony = street([middle(500, 400), middle(600, 400), middle(550, 500)], hungry: 0)
  while colony.tide.stage != :high {
    for id, meal in [300, 458, 460] {
      if colony.crabs[id].hunger.meal == meal { keep_home(edit colony, id) }
    }

    if colony.tide.stage == :flooding and colony.tide.progress() > 0.1 {
      colony.brush(0)
      expect Portrait(colony, 0).pellets == 300
    }

    colony.step(0.25)
  }

  expect colony.crabs.map(crab => crab.hunger.last_meal else 0) == [300, 458, 460]
  expect (Portrait(colony, 0).pellets, Portrait(colony, 0).last_meal) == (0, "300 pellets")
  expect not colony.crabs[0].hunger.is_hungry
}

test "brushing a crab that has moved leaves its new hole, its trail and its borders" {
  var colony = two_neighbors()
  send(edit colony, 0, middle(520, 400))
  run_until(edit colony, now => now.crabs[0].hunger.meal == 10)
  rooms = rooms_of(colony, 0)
  colony.brush(0)
  expect colony.beach.sand.patterns[0].is_empty() and rooms_of(colony, 0) == rooms
  expect trail_ends(colony) == [(520, 400, true)] and colony.crabs[0].moves == 1
  expect colony.beach.burrows.has(400 * shoreline.columns + 520)
}
