const east = vec2(1, 0)

fn two_neighbors() -> Territories { Territories([vec2(0, 0), vec2(50, 0), vec2(200, 0)]) }

test "a border cuts short only the spokes that would cross it" {
  claims = two_neighbors()
  expect claims.limit(0, east, 40) == (23.5, some(claims.neighbors[0][0]))
  expect claims.limit(1, -east, 40).0 == 23.5
  expect claims.limit(0, vec2(0.8, 0.6), 40).0 == 23.5 / 0.8
  expect claims.limit(0, east, 20) == (20, none)
  expect claims.limit(1, east, 40) == (40, none)
}

test "the room that one crab wins is room that its neighbor loses" {
  var claims = two_neighbors()
  neighbor = claims.neighbors[0][0]
  expect claims.bargain(neighbor, east * 30.5, 12, Vec2.zero())
  expect (claims.limit(0, east, 40).0, claims.limit(1, -east, 40).0) == (30.5, 16.5)
}

test "a neighbor that's working up to the border doesn't move it" {
  var claims = two_neighbors()
  neighbor = claims.neighbors[0][0]
  expect not claims.bargain(neighbor, east * 30.5, 12, east * -23.5)
  expect claims.bargain(neighbor, east * 30.5, 12, east * 23.5)
}

test "burrows are dug in dry sand, with room for a rosette each" (seed: u32) {
  var rng = random.new(seed)
  burrows = dig_burrows(Shore { columns: 500, rows: 500 }, edit rng)
  expect burrows.size > 20
  for index, at in burrows {
    expect shore.pool_depth(at) < 0 and shore.height(at) > 150
    expect burrows[..index].all(other => (other - at).length() >= 22)
  }
}

// Each crab's neighbors, and how much room it has toward them.
fn rooms(claims: Territories) -> List<List<(Int, F32)>> {
  claims.neighbors.map(neighbors => {
    neighbors.map(neighbor => (Int(neighbor.crab), claims.room(neighbor))).sorted_by(room => room.0)
  })
}

test "a crab that moves loses its old borders, and its new ones start halfway" {
  var claims = Territories([vec2(500, 400), vec2(560, 400)])
  expect claims.bargain(claims.neighbors[0][0], east * 38, 12, Vec2.zero())
  claims.resettle(0, [vec2(520, 400), vec2(560, 400)])
  expect rooms(claims) == [[(1, 20)], [(0, 20)]]
  claims.resettle(0, [vec2(500, 460), vec2(560, 400)])
  expect rooms(claims) == [[], []]
}

test "a move leaves the bargains between other crabs alone" {
  var claims = Territories([vec2(0, 0), vec2(50, 0), vec2(100, 0)])
  expect claims.bargain(claims.neighbors[2][0], east * -30.5, 12, Vec2.zero())
  claims.resettle(0, [vec2(100, 60), vec2(50, 0), vec2(100, 0)])
  expect rooms(claims) == [[(1, 39), (2, 30)], [(0, 39), (2, 18)], [(0, 30), (1, 32)]]
}

type Place = Int where 0 <= it < 25

test "after any moves, the borders are those of a beach that began that way" (
  moves: [(Place, Place)],
) {
  places = List.filled_by(25, place => vec2(F32(place % 5), F32(place / 5)) * 40)
  var burrows = places[..6].map(at => at)
  var claims = Territories(burrows)
  for (who, place) in moves {
    if burrows.has(places[place]) { continue }

    burrows[who % 6] = places[place]
    claims.resettle(who % 6, burrows)
    expect rooms(claims) == rooms(Territories(burrows)) and claims.borders.size <= 15
  }
}
