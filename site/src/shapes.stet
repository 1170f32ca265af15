// Distances to simple outlines, from which the shaders cut their shapes.
import shading { Vec2, floor, fract, mix, saturate, vec2 }

pub fn to_segment(at: Vec2, from: Vec2, to: Vec2) -> F32 { to_taper(at, from, to, 0, 0) }

// A stroke with round ends, which have radii of their own.
pub fn to_taper(at: Vec2, from: Vec2, to: Vec2, from_radius: F32, to_radius: F32) -> F32 {
  span = to - from
  along = saturate((at - from).dot(span) / max(span.length_squared(), 0.0001))
  (at - from - span * along).length() - mix(from_radius, to_radius, along)
}

// Roughly the distance to the nearest strand of an uneven net, whose holes are about 1 apart.
pub fn to_web(at: Vec2) -> F32 {
  var nearest: F32 = 9
  var second: F32 = 9
  for k in 0..9 {
    square = at.map(floor) + vec2(F32(k % 3 - 1), F32(k / 3 - 1))
    distance = (square + scatter(square) - at).length()
    (nearest, second) = (min(nearest, distance), min(second, max(nearest, distance)))
  }

  second - nearest
}

// Two numbers from 0 to 1 that look random, for a square of a grid.
pub fn scatter(square: Vec2) -> Vec2 {
  seed = (square * vec2(0.1031, 0.0973) + 0.37).map(fract)
  stirred = seed + seed.dot(vec2(seed.y, seed.x) + 33.33)
  (stirred * (stirred.x + stirred.y)).map(fract)
}

// The distance to two shapes that are joined, with a fillet of this size where they meet.
pub fn blend(first: F32, second: F32, fillet: F32) -> F32 {
  min(first, second) - max(fillet - (first - second).abs(), 0).powi(2) / (fillet * 4)
}
