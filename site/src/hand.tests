// A hand of size 20 that has moved east from the origin for two seconds.
fn hand_moving_at(speed: F32) -> Hand {
  var hand = Hand {}
  for frame in 0..=120 {
    hand.follow(vec2(speed * F32(frame) / 60, 0), 20, 1.0 / 60.0)
  }

  hand
}

test "a hand that sweeps is passing, and one that creeps or holds still isn't" {
  expect [100, 8, 0].map(speed => hand_moving_at(F32(speed)).is_passing()) == [true, false, false]
}

test "the shadow covers the sand under the palm, a finger and the wrist, and none beside them" {
  shadow = hand_moving_at(0).shadow()
  expect shadow.covers(vec2(0, 0)) and shadow.covers(vec2(-9, -20)) and shadow.covers(vec2(9, 28))
  expect not shadow.covers(vec2(25, 0)) and not shadow.covers(vec2(-12, -40))
}

test "a hand that has left casts no shadow, and frightens nobody" {
  var hand = hand_moving_at(100)
  hand.follow(none, 20, 0.25)
  expect hand.shadow().darkness == 0 and not hand.is_passing()
}
