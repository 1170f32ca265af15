import shading { vec2 }

const strip = Shore { columns: 20, rows: 2 }
const eastward = Spoke(vec2(0.5, 0.5), 0)

// A beach where one cell has been sifted, and its pellet left on another.
fn beach_after(from: Cell, at: Cell) -> Beach {
  var beach = Beach(strip, 1)
  expect beach.start_spoke(0, Lane { cells: [from] }) and beach.sift(0, at, 50)
  beach.release(0)
  beach
}

fn lane_of(next: Size, end: Size) -> Lane {
  Lane { cells: List.filled_by(end, cell => cell), next }
}

test "a spoke on smooth sand runs from the doorstep to the crab's reach, or the beach's edge" {
  expect eastward.survey(12, Beach(strip, 1)) == lane_of(4, 12)
  expect eastward.survey(30, Beach(strip, 1)) == lane_of(4, 20)
}

test "a spoke stops short of a pellet" {
  expect eastward.survey(15, beach_after(30, 9)) == lane_of(4, 9)
  expect eastward.survey(15, beach_after(30, 3)) == Lane {}
}

test "a spoke takes the longer stretch on either side of sifted sand" {
  expect eastward.survey(15, beach_after(6, 30)) == lane_of(7, 15)
  expect eastward.survey(15, beach_after(12, 30)) == lane_of(4, 12)
}

test "a lane at any angle is an unbroken line of different cells" (turn: u16) {
  square = Shore { columns: 90, rows: 90 }
  lane = Spoke(vec2(45.5, 45.5), F32(turn) * 0.01).survey(40, Beach(square, 1))
  expect lane.cells.size >= 28 and not lane.crosses_itself() and lane.is_unbroken(square)
  for step in 1..lane.cells.size {
    expect [1, 89, 90, 91].has((lane.cells[step] - lane.cells[step - 1]).abs())
  }
}

test "a spoke stops at a pellet on a corner that it cuts, and passes one on the other side" {
  // This crosses into the second row at x = 6.7, so it goes from cell 6 to cell 27 by way of 26.
  slanting = Spoke(vec2(0.5, 0.5), 0.0805)
  expect slanting.survey(9, beach_after(39, 26)) == lane_of(4, 7)
  expect slanting.survey(9, beach_after(39, 7))
    == Lane { cells: [0, 1, 2, 3, 4, 5, 6, 27, 28], corners: [26], next: 4 }
}

test "a lane at any angle has every cell that its spoke passes over" (turn: u16) {
  square = Shore { columns: 90, rows: 90 }
  spoke = Spoke(vec2(45.5, 45.5), F32(turn) * 0.01)
  lane = spoke.survey(40, Beach(square, 1))
  for twentieths in 0..=(lane.cells.size - 1) * 20 {
    expect square.cell_at(spoke.point(spoke.distance_of(twentieths) / 20)) is some(cell)
      and lane.has(cell)
  }
}
