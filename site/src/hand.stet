// The viewer's hand, whose shadow follows the pointer. Crabs only notice it while it's passing, so
// a patient viewer can hold still, or creep up on them.
import shading { Vec2, exp, saturate, vec2 }
import ./shadow { Shadow }

// This is in the hand's own sizes each second.
const creeping_speed = 0.7

// A finger is about this wide, in the same sizes.
const finger_width = 0.25

// In the last frame it moved to `at` from `came_from`. `presence` fades from 0 to 1 when the
// pointer comes over the beach.
pub type Hand {
  at: Vec2 = Vec2.zero(),
  came_from: Vec2 = Vec2.zero(),
  velocity: Vec2 = Vec2.zero(),
  size: F32 = 1,
  presence: F32 = 0,
  has_pointer: Bool = false,
}

pub fn Hand.new() -> Hand { Hand {} }

// `pointer` is a place on the beach, or none if the pointer is elsewhere.
pub fn Hand.follow(edit self, pointer: Vec2?, size: F32, seconds: F32) {
  if seconds <= 0 { return }

  // A hand that comes down somewhere new hasn't swept over the sand on its way there.
  goal = pointer else @at
  @came_from = if @has_pointer { @at } else { goal }
  @has_pointer = pointer is not none

  move = (goal - @came_from) * (1 - exp(seconds * -20))
  (@at, @velocity, @size) = (@came_from + move, move / (seconds * size), size)
  @presence = saturate(@presence + if pointer is none { seconds * -4 } else { seconds * 3 })
}

// Takes the hand along with the view, so that a pointer that's held still frightens nobody.
pub fn Hand.carry(edit self, slide: Vec2) {
  if @has_pointer { (@at, @came_from) = (@at + slide, @came_from + slide) }
}

fn Hand.is_passing(self) -> Bool { 0 < @presence < 1 or @velocity.length() > creeping_speed }

// The shadows that crabs notice in this frame. They lie all along the way that the hand has come,
// since a quick one can cross a crab between two frames.
pub fn Hand.passing_shadows(self) -> List<Shadow> {
  if not @is_passing() { return [] }

  count = 1 + ((@at - @came_from).length() / (@size * finger_width)).to_int_clamped()
  List.filled_by(count, back => Shadow {
    ..@shadow(),
    at: @at.mix(@came_from, F32(back) / F32(count)),
  })
}

// It leans a little toward the side that it's moving to.
pub fn Hand.shadow(self) -> Shadow {
  ahead = vec2((@velocity.x * 0.08).tanh() * 0.35 - 0.3, -1).normalize_or_zero()
  Shadow { at: @at, ahead, size: @size, darkness: @presence * 0.85 }
}
