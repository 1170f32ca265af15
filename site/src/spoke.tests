import shading { vec2 }

const strip = Shore { columns: 20, rows: 2 }
const eastward = Spoke(vec2(0.5, 0.5), 0)

// A beach where one cell has been sifted, and its pellet left on another.
fn beach_after(from: Cell, at: Cell) -> Beach {
  var beach = Beach(40, 1)
  expect beach.start_spoke(0, Lane { cells: [from] }) and beach.sift(0, at, 50)
  beach.release(0)
  beach
}

fn lane_of(next: Size, end: Size) -> Lane {
  Lane { cells: List.filled_by(end, cell => cell), next }
}

test "a spoke on smooth sand runs from the doorstep to the crab's reach, or the beach's edge" {
  expect eastward.survey(12, Beach(40, 1), strip) == lane_of(4, 12)
  expect eastward.survey(30, Beach(40, 1), strip) == lane_of(4, 20)
}

test "a spoke stops short of a pellet" {
  expect eastward.survey(15, beach_after(30, 9), strip) == lane_of(4, 9)
  expect eastward.survey(15, beach_after(30, 3), strip) == Lane {}
}

test "a spoke takes the longer stretch on either side of sifted sand" {
  expect eastward.survey(15, beach_after(6, 30), strip) == lane_of(7, 15)
  expect eastward.survey(15, beach_after(12, 30), strip) == lane_of(4, 12)
}

test "a lane at any angle is an unbroken line of different cells" (turn: u16) {
  square = Shore { columns: 90, rows: 90 }
  lane = Spoke(vec2(45.5, 45.5), F32(turn) * 0.01).survey(40, Beach(8100, 1), square)
  expect lane.cells.size >= 28 and not lane.crosses_itself()
  for step in 1..lane.cells.size {
    expect [1, 89, 90, 91].has((lane.cells[step] - lane.cells[step - 1]).abs())
  }
}
