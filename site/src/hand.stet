// The viewer's hand, whose shadow follows the pointer. Crabs only notice it while it's passing, so
// a patient viewer can hold still, or creep up on them.
import shading { Vec2, exp, saturate, vec2 }
import ./shadow { Shadow }

// This is in the hand's own sizes each second.
const creeping_speed = 0.7

// A finger is about this wide, in the same sizes.
const finger_width = 0.25

// In the last frame it moved to `at` from `came_from`, and it has `way_left` to go to the pointer.
// `presence` fades from 0 to 1 when the pointer comes over the beach.
pub type Hand {
  at: Vec2 = Vec2.zero(),
  came_from: Vec2 = Vec2.zero(),
  way_left: Vec2 = Vec2.zero(),
  velocity: Vec2 = Vec2.zero(),
  size: F32 = 1,
  presence: F32 = 0,
  has_pointer: Bool = false,
  is_passing: Bool = false,
}

pub fn Hand.new() -> Hand { Hand {} }

// `pointer` is a place on the beach, or none if the pointer is elsewhere. `stroke` is how far the
// viewer has moved it over the sand since the last frame, or none if they've held it still. If
// anything else has moved it, such as the view, the hand goes along unnoticed.
pub fn Hand.follow(edit self, pointer: Vec2?, stroke: Vec2?, size: F32, seconds: F32) {
  require seconds > 0

  // Once crabs have stopped noticing the hand, only the viewer's moving it makes them start again.
  claim if stroke is none and not old @is_passing { not @is_passing }

  // A hand that comes down somewhere new hasn't swept over the sand on its way there.
  has_stayed = @has_pointer and pointer is not none
  way = if has_stayed { @way_left + (stroke else Vec2.zero()) } else { Vec2.zero() }
  @came_from = (pointer else @at) - way
  @has_pointer = pointer is not none

  move = way * (1 - exp(seconds * -20))
  (@at, @way_left) = (@came_from + move, way - move)
  (@velocity, @size) = (move / (seconds * size), size)
  @presence = saturate(@presence + if pointer is none { seconds * -4 } else { seconds * 3 })

  is_abrupt = 0 < @presence < 1 or @velocity.length() > creeping_speed
  @is_passing = is_abrupt and (@is_passing or stroke is not none)
}

// The shadows that crabs notice in this frame. They lie all along the way that the hand has come,
// since a quick one can cross a crab between two frames.
pub fn Hand.passing_shadows(self) -> List<Shadow> {
  claim @is_passing or result.is_empty()

  if not @is_passing { return [] }

  count = 1 + ((@at - @came_from).length() / (@size * finger_width)).to_int_clamped()
  List.filled_by(count, back => Shadow {
    ..@shadow(),
    at: @at.mix(@came_from, F32(back) / F32(count)),
  })
}

// It leans a little toward the side that it's moving to.
pub fn Hand.shadow(self) -> Shadow {
  ahead = vec2((@velocity.x * 0.08).tanh() * 0.35 - 0.3, -1).normalize_or_zero()
  Shadow { at: @at, ahead, size: @size, darkness: @presence * 0.85 }
}
