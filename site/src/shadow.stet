// The shadows that frighten crabs. A shadow's one outline decides both which crabs run and which
// pixels are darkened.
import gpu
import graphics { RenderPass }
import shading { Quad, Vec2, direction, smoothstep, vec2, white }
import ./scene { Scene }
import ./shapes { blend, to_segment, to_taper }

// No outline reaches farther than this from its middle, in units of its size.
const extent: F32 = 3.2

pub type Caster = hand | gull

// A gull's wings are level when `flap` is 0, and at the top of a beat when it's 1.
pub data Shadow {
  caster: Caster = :hand,
  at: Vec2,
  ahead: Vec2,
  size: F32,
  flap: F32 = 0,
  darkness: F32 = 1,
}

pub fn Shadow.covers(self, at: Vec2) -> Bool {
  (at - @at).length_squared() < (@size * extent).powi(2) and @shade_at(at) > 0.1
}

// How deep the shade is at a place, from 0 to 1.
fn Shadow.shade_at(self, at: Vec2) -> F32 {
  offset = (at - @at) / @size
  place = vec2(@ahead.cross(offset), @ahead.dot(offset))
  match @caster {
    :hand => smoothstep(0.06, -0.05, to_hand(place)) * smoothstep(-extent, -1, place.y)
    :gull => smoothstep(0.07, -0.06, to_gull(place, @flap))
  }
}

// An open hand with its palm at the origin, and its fingers toward +y.
fn to_hand(place: Vec2) -> F32 {
  palm = to_segment(place, vec2(0, -0.15), vec2(0, 0.1)) - 0.47
  arm = to_segment(place, vec2(0.03, -0.6), vec2(0.2, -4)) - 0.26 + place.y * 0.06
  thumb = to_segment(place, vec2(-0.3, -0.3), vec2(-0.98, 0.3)) - 0.125
  var outline = blend(blend(palm, arm, 0.2), thumb, 0.22)
  for finger in 0..4 {
    spread = F32(finger) - 1.3
    knuckle = vec2(spread * 0.23 - 0.04, 0.38 - spread * spread * 0.05)
    tip = knuckle + direction(1.57 - spread * 0.21) * (1 - spread * spread * 0.07)
    outline = blend(outline, to_segment(place, knuckle, tip) - 0.125 + place.y * 0.02, 0.05)
  }

  outline
}

// A bird with its beak toward +y.
fn to_gull(place: Vec2, flap: F32) -> F32 {
  body = to_taper(place, vec2(0, 0.25), vec2(0, -0.6), 0.22, 0.12)
  head = to_taper(place, vec2(0, 0.52), vec2(0, 0.88), 0.14, 0.02)
  tail = to_taper(vec2(place.x.abs(), place.y), vec2(0, -0.5), vec2(0.1, -0.9), 0.1, 0.13)

  half = vec2(place.x.abs() * (1 + flap * 0.45), place.y)
  wrist = vec2(0.9, 0.25 + flap * 0.12)
  wing = min(
    to_taper(half, Vec2.zero(), wrist, 0.25, 0.22),
    to_taper(half, wrist, vec2(2.25, -0.25), 0.22, 0.02),
  )
  blend(blend(body, min(head, tail), 0.12), wing, 0.12)
}

// A shadow takes away the sunlight, and leaves the light of the sky.
pub fn draw(edit pass: RenderPass, shadows: [Shadow], scene: Scene) {
  tint = scene.lit(white, 0) / scene.lit(white, 1)
  pass.draw_quads(
    gpu.Buffer.of(shadows),
    :multiply,
    shadow => Quad.square(shadow.at, shadow.size * extent),
    (pixel, shadow) => white.mix(tint, shadow.shade_at(pixel.position_2d()) * shadow.darkness)
      .opaque(),
  )
}
