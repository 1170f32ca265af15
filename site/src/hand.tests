// A hand of size 20 that has moved east from the origin for two seconds.
fn hand_moving_at(speed: F32) -> Hand {
  var hand = Hand {}
  for frame in 0..=120 {
    hand.follow(vec2(speed * F32(frame) / 60, 0), vec2(speed / 60, 0), 20, 1.0 / 60.0)
  }

  hand
}

test "a hand that sweeps is passing, and one that creeps or holds still isn't" {
  expect [100, 8, 0].map(speed => hand_moving_at(F32(speed)).is_passing) == [true, false, false]
}

test "the shadow covers the sand under the palm, a finger and the wrist, and none beside them" {
  shadow = hand_moving_at(0).shadow()
  expect shadow.covers(vec2(0, 0)) and shadow.covers(vec2(-9, -20)) and shadow.covers(vec2(9, 28))
  expect not shadow.covers(vec2(25, 0)) and not shadow.covers(vec2(-12, -40))
}

test "a hand that has left casts no shadow, and frightens nobody" {
  var hand = hand_moving_at(100)
  hand.follow(none, Vec2.zero(), 20, 0.25)
  expect hand.shadow().darkness == 0 and not hand.is_passing
}

type FrameRate = Int where 4 <= it <= 240
type Frames = Int where 1 <= it <= 30

// A finger swipes as soon as it lands, and a mouse has usually been resting.
test "a sweep is noticed all along its path and nowhere else, at any speed and frame rate" (
  rate: FrameRate,
  frames: Frames,
  turn: u8,
  has_rested: Bool,
) {
  (end, seconds) = (shading.direction(F32(turn)) * 400, 1 / F32(rate))
  var hand = Hand(), noticed = List<Shadow>()
  for _ in 0..if has_rested { rate } else { 1 } {
    hand.follow(Vec2.zero(), Vec2.zero(), 20, seconds)
  }

  for frame in 1..=frames + rate {
    stroke = if frame <= frames { some(end / F32(frames)) } else { none }
    hand.follow(end * saturate(F32(frame) / F32(frames)), stroke, 20, seconds)
    noticed.append(hand.passing_shadows())
  }

  for percent in 0..=100 {
    at = end * (F32(percent) / 100)
    expect noticed.any(shadow => shadow.covers(at))
    expect not noticed.any(shadow => shadow.covers(at + end.perpendicular() * 0.2))
  }
}

test "a finger that lifts and comes down elsewhere isn't noticed in between" (rate: FrameRate) {
  var hand = hand_moving_at(0)
  there = vec2(400, 0)
  frames: List<(Vec2?, Vec2?)> = [(none, Vec2.zero()), (there, there), (there, none)]
  for (pointer, stroke) in frames {
    hand.follow(pointer, stroke, 20, 1 / F32(rate))
    expect not hand.passing_shadows().any(shadow => shadow.covers(vec2(200, 0)))
  }
}

test "a hand that the view carries along isn't noticed, even if it's creeping" {
  stroke = each(none, some(vec2(0.1, 0)))
  var hand = Hand(), pointer = vec2(100, 100)
  for _ in 0..60 { hand.follow(pointer, stroke, 16, 0.02) }
  for _ in 0..60 {
    pointer += vec2(1, 0)
    hand.follow(pointer, stroke, 16, 0.02)
    expect hand.passing_shadows().is_empty()
    expect (hand.shadow().at - pointer).length() <= (stroke else Vec2.zero()).length() * 3
  }
}
