import shading { vec2 }

const strand = Shore { columns: 3000, rows: 1000 }

fn run_for(edit tide: Tide, seconds: Int) {
  for _ in 0..seconds * 4 { tide.step(0.25) }
}

test "the tide goes out and comes back in six minutes, without a jump" {
  var tide = Tide(strand), stages: List<Stage> = []
  for _ in 0..360 * 4 {
    before = tide
    tide.step(0.25)
    expect (tide.level() - before.level()).abs() < 12
    expect (tide.level() - before.level() - tide.speed() / 4).abs() < 0.2
    if tide.stage != before.stage { stages.push(tide.stage) }
  }

  expect stages == [:low, :flooding, :high, :ebbing]
}

test "high water is well over the top of the beach" {
  for x in 0..3000 by 10 {
    expect Tide(strand).level() > shore.height(vec2(F32(x), 1000)) + 200
  }
}

test "a called tide starts at once, and floods at its usual pace" {
  var tide = Tide(strand)
  run_for(edit tide, 50)
  tide.call()
  run_for(edit tide, 10)
  expect tide.stage == :flooding and tide.seconds_left() > 70
}

test "a tide that's still going out can't be called" {
  var tide = Tide(strand)
  tide.call()
  expect tide == Tide(strand)
}
