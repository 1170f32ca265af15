fn beach_with_a_spoke() -> Beach {
  var beach = Beach(Shore { columns: 10, rows: 1 }, 2)
  expect beach.start_spoke(0, Lane { cells: [0, 1, 2, 3], next: 2 })
  beach
}

test "a pellet can't be dropped in the crab's own lane, or in a rival's" {
  var beach = beach_with_a_spoke()
  expect beach.start_spoke(1, Lane { cells: [9, 8], next: 1 })
  for cell in [0, 1, 2, 3, 8, 9] { expect not beach.sift(0, cell, 50) }
  expect beach.sift(0, 5, 50)
  expect beach.sand.patterns[0] == [Pellet { from: 2, at: 5, grains: 50 }]
}

test "a lane can't cross a rival's until the rival is home" {
  var beach = beach_with_a_spoke()
  expect not beach.start_spoke(1, Lane { cells: [4, 3], next: 1 })
  beach.release(0)
  expect beach.start_spoke(1, Lane { cells: [4, 3], next: 1 })
}

test "sifted sand can be walked over, but takes no new spoke until the tide has been" {
  var beach = beach_with_a_spoke()
  expect beach.sift(0, 5, 50)
  beach.release(0)
  expect not beach.start_spoke(0, Lane { cells: [0, 1, 2, 3], next: 2 })
  expect beach.start_spoke(0, Lane { cells: [0, 1, 2, 3], next: 3 })

  beach.release(0)
  beach.wash(0)
  expect beach.start_spoke(0, Lane { cells: [0, 1, 2, 3], next: 2 })
}

test "a cell that's stepped over stays fresh" {
  var beach = beach_with_a_spoke()
  beach.skip(0)
  expect beach.sift(0, 5, 50)
  expect beach.sand.is_fresh(2) and not beach.sand.is_fresh(3)
  expect beach.lanes[0].is_finished() and not beach.sift(0, 6, 50)
}

// 0 1 2
// 3 4 5
// 6 7 8
const square = Shore { columns: 3, rows: 3 }

test "a lane can't start between two pellets that meet at a corner" {
  var beach = Beach(square, 2)
  expect beach.start_spoke(1, Lane { cells: [6, 7] })
  expect beach.sift(1, 1, 50) and beach.sift(1, 3, 50)
  expect not beach.start_spoke(0, Lane { cells: [0, 4] })
  for corner in 0..9 {
    expect not beach.start_spoke(0, Lane { cells: [0, 4], corners: [corner] })
  }
}

test "a later pellet can't close the corner that a lane passes over, whoever drops it" {
  var beach = Beach(square, 2)
  expect beach.start_spoke(0, Lane { cells: [0, 4, 5], corners: [1], next: 1 })
  expect beach.start_spoke(1, Lane { cells: [6, 7] })
  expect beach.sift(0, 3, 50)
  expect not beach.sift(0, 1, 50) and not beach.sift(1, 1, 50)
  beach.release(0)
  expect beach.sift(1, 1, 50)
}

test "a lane can't jump a cell, or run off one side of the beach and on at the other" {
  var beach = Beach(square, 1)
  expect not beach.start_spoke(0, Lane { cells: [0, 2] })
  expect not beach.start_spoke(0, Lane { cells: [2, 3] })
  expect beach.start_spoke(0, Lane { cells: [2, 5, 4] })
}

test "a pellet can't be dropped on a burrow, though its crab holds no lane, until it's filled in" {
  var beach = beach_with_a_spoke()
  beach.dig(5)
  expect not beach.sift(0, 5, 50)
  beach.fill_in(5)
  expect beach.sift(0, 5, 50)
}
