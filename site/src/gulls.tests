import ./colony { Colony }

// Only the first gull flies over this beach.
const one_gull_beach = Shore { columns: 220, rows: 450 }

// How far a gull flies in each of four half seconds, the second of which ends this minute.
fn flight_around(minute: Int) -> List<F32> {
  var colony = Colony(one_gull_beach, 1), lengths = List<F32>()
  colony.step(F32(minute * 60 - 1))
  for _ in 0..4 {
    before = colony.gull_shadows()[0].at
    colony.step(0.5)
    lengths.push((colony.gull_shadows()[0].at - before).length())
  }

  lengths
}

test "a gull doesn't jump when the beach is an hour old" {
  expect flight_around(60).all(length => length < 45)
}

type Minute = Int where 1 <= it <= 100_000

test "a gull flies at a steady speed, however long the page has been open" (minute: Minute) {
  expect flight_around(minute).all(length => 41.5 < length < 42.5)
}

test "each circle's center is 60 cells or more from the last, and 150 or less from the first" {
  for first in first_circuits {
    expect first.center_after(0) == first.center
    for floods in 1..20_000 {
      expect (first.center_after(floods) - first.center_after(floods - 1)).length() >= 60
      expect (first.center_after(floods) - first.center).length() <= 150
    }
  }
}

// Some of the first gull's later centers are off its small beach.
test "every gull flies a new circle of the same size in each tide, and never jumps" {
  (land, gull_count) = each((one_gull_beach, 1), (shore.full_beach, 3))
  var tide = Tide(land), gulls = shadows_over(land, 0.0, tide)
  for frame in 1..5 * 360 * 20 {
    tide.step(0.05)
    before = replace(edit gulls, shadows_over(land, F64(frame) / 20.0, tide))
    expect gulls.size == gull_count
    for index, gull in gulls {
      first = first_circuits[index]
      expect (gull.at - before[index].at).length() < 7
      expect tide.stage == :high
        or ((gull.at - first.center_after(tide.floods)).length() - first.radius).abs() < 0.01
    }
  }

  expect tide.floods == 5
}
