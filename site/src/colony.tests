import ./sand { Sand }

const cove = Shore { columns: 240, rows: 400 }

fn run_for(edit colony: Colony, seconds: Int) {
  for _ in 0..seconds * 4 { colony.step(0.25) }
}

test "every crab makes a pattern, the tide smooths them all, and they start again" (seed: u8) {
  var colony = Colony(cove, seed)
  for _ in 0..2 {
    run_for(edit colony, 260)
    expect colony.crabs.size > 8 and colony.beach.sand.patterns.all(pattern => pattern.size > 40)

    run_for(edit colony, 100)
    expect colony.beach.sand == Sand(cove.cell_count(), colony.crabs.size)
    expect colony.crabs.all(crab => crab.activity == :hiding)
  }
}

test "no cell is sifted twice between tides, and no pellet lands on another" (seed: u8) {
  var colony = Colony(cove, seed)
  run_for(edit colony, 300)
  marks = colony.take_marks()
  expect marks.size > 2000
  expect Set.of(marks.map(mark => cove.cell_at(mark.to))).size == marks.size
  expect Set.of(marks.map(mark => cove.cell_at(mark.pellet))).size == marks.size
}

test "the flood catches no crab out, and washes no pellet that it hasn't reached" (seed: u8) {
  var colony = Colony(cove, seed)
  run_for(edit colony, 270)
  tops = colony.beach.sand.patterns.map(
    pattern => pattern.map(pellet => height_of(pellet.at)).max() else 0
  )
  while colony.tide.stage == :flooding {
    colony.step(0.25)
    for id, crab in colony.crabs {
      expect crab.activity == :hiding or shore.height(crab.at()) > colony.tide.level()
      expect not colony.beach.sand.patterns[id].is_empty() or tops[id] < colony.tide.level()
    }
  }
}

fn height_of(cell: Int) -> F32 {
  shore.height(shading.vec2(F32(cell % cove.columns), F32(cell / cove.columns)))
}

test "borders move, and no crab is ever left on the wrong side of one" (seed: u8) {
  var colony = Colony(cove, seed)
  first_borders = colony.territories
  for _ in 0..200 {
    run_for(edit colony, 1)
    for crab in colony.crabs {
      for neighbor in colony.territories.neighbors[crab.id] {
        expect (crab.at() - crab.spoke.burrow).dot(neighbor.toward)
          < colony.territories.room(neighbor)
      }
    }
  }

  expect colony.territories != first_borders
  expect colony.crabs.sum(crab => crab.bargains) > colony.crabs.size
}
