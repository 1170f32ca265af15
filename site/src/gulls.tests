import ./colony { Colony }

const cove = Shore { columns: 220, rows: 450 }

// How far a gull flies in each of four half seconds, the second of which ends this minute.
fn flight_around(minute: Int) -> List<F32> {
  var colony = Colony(cove, 1), lengths = List<F32>()
  colony.step(F32(minute * 60 - 1))
  for _ in 0..4 {
    before = colony.gull_shadows()[0].at
    colony.step(0.5)
    lengths.push((colony.gull_shadows()[0].at - before).length())
  }

  lengths
}

test "a gull doesn't jump when the beach is an hour old" {
  expect flight_around(60).all(length => length < 45)
}

type Minute = Int where 1 <= it <= 100_000

test "a gull flies at a steady speed, however long the page has been open" (minute: Minute) {
  expect flight_around(minute).all(length => 41.5 < length < 42.5)
}
