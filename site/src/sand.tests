test "a pellet takes its grains from one cell, and covers another" {
  var sand = Sand(3, 1)
  sand.roll(0, Pellet { from: 0, at: 2, grains: 70 })
  expect sand.loose == [130, 200, 200]
  expect (sand.grains_on_beach, sand.grains_in_pellets) == (530, 70)
  expect [0, 1, 2, 3].map(cell => sand.is_fresh(cell)) == [false, true, true, false]
  expect [0, 1, 2, 3].map(cell => sand.is_clear(cell)) == [true, true, false, false]
}

test "washing one crab's pattern leaves its neighbor's" {
  var sand = Sand(4, 2)
  sand.roll(0, Pellet { from: 0, at: 1, grains: 70 })
  sand.roll(1, Pellet { from: 2, at: 3, grains: 40 })
  sand.wash(0)
  expect sand.loose == [200, 200, 160, 200]
  expect sand.is_fresh(0) and sand.is_clear(1)
  expect not sand.is_fresh(2) and not sand.is_clear(3)
}

test "brushing levels one crab's sand and clears its pellets, but only the tide makes it fresh" {
  var sand = Sand(4, 2)
  sand.roll(0, Pellet { from: 0, at: 1, grains: 70 })
  sand.roll(1, Pellet { from: 2, at: 3, grains: 40 })
  sand.brush(0)
  expect sand.loose == [200, 200, 160, 200]
  expect [0, 1, 2, 3].map(cell => sand.is_clear(cell)) == [true, true, true, false]
  expect [0, 1, 2, 3].map(cell => sand.is_fresh(cell)) == [false, true, false, true]

  sand.wash(1)
  expect not sand.is_fresh(0)
  sand.wash(0)
  expect sand == Sand(4, 2)
}

type Few = Int where 0 <= it < 6

test "the tide leaves the sand as if no crab had been there" (rolls: [(Few, Few, Few, Mouthful)]) {
  var sand = Sand(6, 6)
  for (crab, from, at, grains) in rolls {
    if sand.is_fresh(from) and sand.is_clear(at) { sand.roll(crab, Pellet { from, at, grains }) }
  }

  for crab in 0..6 { sand.wash(crab) }
  expect sand == Sand(6, 6)
}
