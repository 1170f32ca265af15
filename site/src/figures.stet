// The look of a crab. It's drawn in units of its shell's radius, with x to its side and y ahead.
import gpu
import graphics { RenderPass }
import math { pi }
import shading { Quad, Rgba, Vec2, abs, direction, fract, noise, sin, smoothstep, srgb, vec2 }
import ./crab { Crab, digging_seconds, wave_seconds }
import ./scene { Scene }
import ./shapes { to_segment }

const shell_color = srgb(0x3d6d94)
const freckle_color = srgb(0x9cc4d6)
const leg_color = srgb(0xb8502e)
const claw_color = srgb(0xff8f5e)
const eye_color = srgb(0x14100e)
const spoil_color = srgb(0x6e5638)

// `gait` and `chewing` are angles in the cycles of its legs and its claws. `raised` is how far its
// claws are lifted, from 0 to 1, and `stoop` how far it has turned to dig.
data Figure {
  at: Vec2,
  facing: Vec2,
  radius: F32,
  emergence: F32,
  gait: F32,
  chewing: F32,
  raised: F32,
  stoop: F32 = 0,
}

fn Figure.new(crab: Crab) -> Figure {
  figure = Figure {
    at: crab.at(),
    facing: crab.facing(),
    radius: crab.size * (0.7 + crab.emergence * 1.2),
    emergence: crab.emergence,
    gait: crab.distance * if crab.activity == :sifting { 3 } else { 1.6 },
    chewing: if crab.activity == :sifting { crab.distance * 4 } else { 0 },
    raised: abs(sin(crab.waving / wave_seconds * 3 * pi)),
  }

  if crab.activity == :digging { figure.digging(crab) } else { figure }
}

// A crab backs a little way along its lane, turns to face the hole, and scoops it out.
fn Figure.digging(self, crab: Crab) -> Figure {
  stoop = smoothstep(0, 0.3, min(crab.dug, digging_seconds - crab.dug))
  Figure {
    ..self,
    at: @at - crab.spoke.outward * (stoop * crab.size * (3.6 + sin(crab.dug * 9) * 0.4)),
    facing: @facing.mix(crab.spoke.outward, stoop).normalize_or_zero(),
    gait: @gait + crab.dug * 14,
    chewing: crab.dug * 18,
    raised: 0,
    stoop,
  }
}

pub fn draw(edit pass: RenderPass, crabs: [Crab], scene: Scene) {
  pass.draw_quads(
    gpu.Buffer.of(crabs.filter_map(crab => if crab.emergence > 0 { Figure(crab) } else { none })),
    :premultiplied,
    figure => Quad.square(figure.at, figure.radius * 4),
    (pixel, figure) => figure.color_at(pixel.position_2d(), scene),
  )
}

fn Figure.color_at(self, at: Vec2, scene: Scene) -> Rgba {
  offset = (at - @at) / @radius
  parts = @parts_at(offset)
  shadow = @parts_at(offset + scene.sunward * (scene.shadow_length * 0.3)).outline()

  freckles = smoothstep(0.55, 0.8, noise(@on_body(offset).abs() * 5)) * 0.6 * scene.detail(0.4)
  shell = scene.lit(shell_color.mix(freckle_color, freckles), scene.on_ball(offset * 0.9))
  gleam = scene.sunlight * (smoothstep(0.4, 0, (offset - scene.sunward * 0.45).length()) * 0.35)

  var color = scene.shadow(smoothstep(0.2, -0.15, shadow) * 0.8)
  color = color.mix(
    scene.lit(leg_color, 0.5 - min(parts.legs, 0) * 7).opaque(),
    scene.cover(parts.legs * @radius),
  )
  color = color.mix(
    scene.lit(claw_color, 0.6 - min(parts.claws, 0) * 3).opaque(),
    scene.cover(parts.claws * @radius),
  )
  color = color.mix((shell + gleam).opaque(), scene.cover(parts.shell * @radius))
  color = color.mix(eye_color.opaque(), scene.cover(parts.eyes * @radius) * scene.detail(0.8))
  if @stoop > 0 {
    spoil = to_spoil(@on_body(offset), @chewing)
    color = color.mix(scene.lit(spoil_color, 1).opaque(), scene.cover(spoil * @radius) * @stoop)
  }

  color * smoothstep(0, 0.5, @emergence)
}

// Clods of wet sand, which fly out to either side from a digging crab's claws, and crumble away.
fn to_spoil(place: Vec2, chewing: F32) -> F32 {
  var nearest: F32 = 9
  for clod in 0..8 {
    flight = fract(chewing * 0.09 + F32(clod) * 0.38)
    thrown = direction(F32(clod % 2) * pi + F32(clod / 2) * 0.3 - 0.45) * (0.8 + flight * 2)
    nearest = min(nearest, (place - vec2(0, 1.6) - thrown).length() - 0.34 + flight * 0.22)
  }

  nearest
}

// The distance from a place to each part of a crab.
data Parts { shell: F32, legs: F32, claws: F32, eyes: F32 }

fn Parts.outline(self) -> F32 { min(@shell, min(@legs, @claws)) }

fn Figure.on_body(self, offset: Vec2) -> Vec2 { vec2(offset.cross(@facing), offset.dot(@facing)) }

// The two sides are mirror images, except that they move in turn.
fn Figure.parts_at(self, offset: Vec2) -> Parts {
  place = @on_body(offset)
  half = vec2(abs(place.x), place.y)
  lag: F32 = if place.x < 0 { pi } else { 0 }
  Parts {
    shell: (half * vec2(0.93, 1.08)).length() - 1,
    legs: to_legs(half, @gait + lag),
    claws: to_claw(half, sin(@chewing + lag), @raised),
    eyes: to_segment(half, vec2(0.3, 0.82), vec2(0.42, 0.98)) - 0.13,
  }
}

fn to_legs(place: Vec2, gait: F32) -> F32 {
  var nearest: F32 = 9
  for leg in 0..4 {
    (angle, swing) = (0.38 - F32(leg) * 0.42, sin(gait + F32(leg) * pi))
    knee = direction(angle) * (1.75 + swing * 0.14)
    foot = knee + direction(angle * 1.9 + 0.25) * (0.8 + swing * 0.22)
    nearest = min(
      nearest,
      min(to_segment(place, Vec2.zero(), knee) - 0.14, to_segment(place, knee, foot) - 0.08),
    )
  }

  nearest
}

fn to_claw(place: Vec2, scoop: F32, raised: F32) -> F32 {
  elbow = vec2(1.15, 1.05).mix(vec2(1.45, 1.2), raised)
  tip = vec2(0.35, 1.5 + scoop * 0.22).mix(vec2(1.75, 2.3), raised)
  arm = to_segment(place, vec2(0.6, 0.4), elbow) - 0.15
  palm = to_segment(place, elbow.mix(tip, 0.25), elbow.mix(tip, 0.8)) - 0.27 - raised * 0.08
  gape = to_segment(place, elbow.mix(tip, 0.7), elbow.mix(tip, 1.3)) - 0.05 - raised * 0.06
  min(arm, max(palm, -gape))
}
