test "cells are numbered row by row, and there are none beyond an edge" {
  shore = Shore { columns: 4, rows: 3 }
  expect shore.cell_at(vec2(0.2, 0.9)) == 0
  expect shore.cell_at(vec2(3.9, 2.1)) == 11
  for outside in [vec2(-0.1, 1), vec2(4, 1), vec2(1, -0.1), vec2(1, 3)] {
    expect shore.cell_at(outside) is none
  }
}

test "there are pools, but most of the beach drains" {
  places = List.filled_by(10_000, k => vec2(F32(k % 100) * 32, F32(k / 100) * 20))
  expect 300 < places.count(at => pool_depth(at) > 0) < 1500
}
