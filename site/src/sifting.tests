// How a colony's crabs sift, keep to their borders, and run from shadows.
import random
import shading { vec2 }
import ./colony { Colony, longest_step }
import ./sand { Sand }
import ./shore { Shore }
import ./trials { cast_shadow, cove, frighten_by_chance, run_for }

test "every crab makes a pattern, the tide smooths them all, and they start again" (seed: u8) {
  var colony = Colony(cove, seed)
  for _ in 0..2 {
    run_for(edit colony, 260)
    expect colony.crabs.size > 8 and colony.beach.sand.patterns.all(pattern => pattern.size > 40)

    run_for(edit colony, 100)
    expect colony.beach.sand == Sand(cove.cell_count(), colony.crabs.size)
    expect colony.crabs.all(crab => crab.activity == :hiding)
  }
}

test "no cell is sifted twice between tides, and no pellet lands on another" (seed: u8) {
  var colony = Colony(cove, seed)
  run_for(edit colony, 300)
  marks = colony.take_marks()
  expect marks.size > 2000
  expect Set.of(marks.map(mark => cove.cell_at(mark.to))).size == marks.size
  expect Set.of(marks.map(mark => cove.cell_at(mark.pellet))).size == marks.size
}

test "borders move, and no crab is ever left on the wrong side of one" (seed: u8) {
  var colony = Colony(cove, seed)
  first_borders = colony.territories
  for _ in 0..200 {
    run_for(edit colony, 1)
    for crab in colony.crabs {
      for neighbor in colony.territories.neighbors[crab.id] {
        expect (crab.at() - crab.spoke.burrow).dot(neighbor.toward)
          < colony.territories.room(neighbor)
      }
    }
  }

  expect colony.territories != first_borders
  expect colony.crabs.sum(crab => crab.bargains) > colony.crabs.size
}

test "a shadow sends home the crabs that are under it, and only those" {
  var colony = Colony(cove, 1)
  run_for(edit colony, 150)
  at = colony.crabs[3].at()
  for _ in 0..4 {
    cast_shadow(edit colony, at, 3)
    colony.step(0.25)
  }

  expect colony.crabs.filter(crab => crab.activity == :hiding).map(crab => (crab.id, crab.frights))
    == [(3, 1)]
}

test "the crabs under a gull's circle are nervous, and those inside it are left in peace" {
  var colony = Colony(Shore { columns: 480, rows: 500 }, 1)
  run_for(edit colony, 200)
  under = colony.crabs.filter(crab => 185 < (crab.spoke.burrow - vec2(210, 440)).length() < 215)
  inside = colony.crabs.filter(crab => (crab.spoke.burrow - vec2(210, 440)).length() < 90)
  expect under.size > 3 and under.all(crab => crab.nerves > 0.5)
  expect inside.size > 3 and inside.all(crab => crab.frights == 0)
}

test "crabs work nearly as fast on a slow screen as on a quick one" {
  var slow = Colony(cove, 1), quick = Colony(cove, 1)
  run_for(edit slow, 150)
  for _ in 0..150 * 64 { quick.step(1.0 / 64.0) }
  expect 0.85
    < F64(slow.beach.sand.grains_in_pellets) / F64(quick.beach.sand.grains_in_pellets)
    < 1.05
}

test "whatever the frame rate and the frights, no pellet lies between a crab and its burrow" (
  seed: u32,
) {
  set_time_limit(2m)
  var colony = Colony(cove, seed), rng = random.new(seed), pellets = Set<Int?>()
  while colony.tide.stage != :flooding {
    frighten_by_chance(edit colony, edit rng)
    colony.step(F32(rng.float()) * longest_step)
    for mark in colony.take_marks() { pellets.add(cove.cell_at(mark.pellet)) }
    for crab in colony.crabs {
      var behind = crab.spoke.burrow
      for step in 0..=(crab.distance / crab.spoke.stride).round().to_int_clamped() {
        here = crab.spoke.point(crab.spoke.distance_of(step))
        expect not pellets.has(cove.cell_at(here))

        // A diagonal step can't squeeze between two pellets.
        sides = [vec2(here.x, behind.y), vec2(behind.x, here.y)]
        expect not sides.all(side => pellets.has(cove.cell_at(side)))
        behind = here
      }

      expect not pellets.has(cove.cell_at(crab.at()))
    }
  }
}
