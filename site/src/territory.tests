const east = vec2(1, 0)

fn two_neighbors() -> Territories { Territories([vec2(0, 0), vec2(50, 0), vec2(200, 0)]) }

test "a border cuts short only the spokes that would cross it" {
  claims = two_neighbors()
  expect claims.limit(0, east, 40) == (23.5, some(claims.neighbors[0][0]))
  expect claims.limit(1, -east, 40).0 == 23.5
  expect claims.limit(0, vec2(0.8, 0.6), 40).0 == 23.5 / 0.8
  expect claims.limit(0, east, 20) == (20, none)
  expect claims.limit(1, east, 40) == (40, none)
}

test "the room that one crab wins is room that its neighbor loses" {
  var claims = two_neighbors()
  neighbor = claims.neighbors[0][0]
  expect claims.bargain(neighbor, east * 30.5, 12, Vec2.zero())
  expect (claims.limit(0, east, 40).0, claims.limit(1, -east, 40).0) == (30.5, 16.5)
}

test "a neighbor that's working up to the border doesn't move it" {
  var claims = two_neighbors()
  neighbor = claims.neighbors[0][0]
  expect not claims.bargain(neighbor, east * 30.5, 12, east * -23.5)
  expect claims.bargain(neighbor, east * 30.5, 12, east * 23.5)
}

test "burrows are dug in dry sand, with room for a rosette each" (seed: u32) {
  var rng = random.new(seed)
  burrows = dig_burrows(Shore { columns: 500, rows: 500 }, edit rng)
  expect burrows.size > 20
  for index, at in burrows {
    expect shore.pool_depth(at) < 0 and shore.height(at) > 150
    expect burrows[..index].all(other => (other - at).length() >= 22)
  }
}
