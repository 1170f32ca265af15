const plot = Shore { columns: 1000, rows: 1000 }

fn cell(column: Size, row: Size) -> Cell { row * plot.columns + column }

fn two_homes() -> Homes {
  var homes = Homes(plot)
  homes.add(cell(500, 400))
  homes.add(cell(560, 400))
  homes
}

test "a site can be exactly 30 cells from another's home, and nearer than that to the crab's own" {
  var homes = two_homes()
  expect not homes.reserve(0, cell(531, 400)) and not homes.reserve(0, cell(542, 423))
  expect homes.reserve(0, cell(530, 400)) and homes.reserve(0, cell(542, 424))
  expect homes.reserve(0, cell(520, 400))
}

test "a site keeps others away until it's freed" {
  var homes = two_homes()
  expect homes.reserve(0, cell(530, 450)) and not homes.reserve(1, cell(559, 450))
  homes.free_site(0)
  expect homes.reserve(1, cell(559, 450))
}

test "a crab's old home keeps others away until it has settled, and then its new one does" {
  var homes = two_homes()
  expect homes.reserve(0, cell(500, 460)) and not homes.reserve(1, cell(510, 400))
  homes.settle(0)
  expect homes.burrows == [cell(500, 460), cell(560, 400)]
  expect homes.reserve(1, cell(510, 400)) and not homes.reserve(1, cell(510, 440))
}
