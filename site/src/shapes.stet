// Distances to simple outlines, from which the shaders cut their shapes.
import shading { Vec2, saturate }

pub fn to_segment(at: Vec2, from: Vec2, to: Vec2) -> F32 {
  span = to - from
  (at - from - span * saturate((at - from).dot(span) / max(span.length_squared(), 0.0001))).length()
}
