// The starfish, shells and minnows of the pools. They have no state. The beach is divided into
// squares, and each square whose middle is under a pool has one of them, chosen by its position.
import math { tau }
import shading {
  Rgb, Vec2, abs, cos, direction, floor, modulo, noise, rgb, sin, smoothstep, srgb, vec2,
}
import ./ground { Surface }
import ./scene { Scene }
import ./shapes { to_taper }
import ./shore

const square_size = 24

const shell_color = srgb(0xfff0e4)
const shell_band_color = srgb(0xf08a8a)

// These have more red than any paint, since the water takes most of it away.
const starfish_color = rgb(2, 0.14, 0.01)
const minnow_color = rgb(2.2, 0.9, 0.04)

// `outline` is the distance to its edge.
data Patch { outline: F32, color: Rgb }

pub fn over(bottom: Surface, at: Vec2, scene: Scene) -> Surface {
  square = (at / square_size).map(floor)
  chance = shapes.scatter(square)
  center = (square + 0.35 + chance * 0.3) * square_size
  if shore.pool_depth(center) < 3 { return bottom }

  kind = shapes.scatter(square + 57).x
  patch = patch_at(at - center, kind, scene.time)
  shade =
    smoothstep(0.5, -0.3, patch_at(at - center + scene.sunward * 0.9, kind, scene.time).outline)
  shaded = Surface { ..bottom, sunniness: bottom.sunniness * (1 - shade * 0.8) }
  sunniness = 0.7 + smoothstep(0, -1, patch.outline) * 0.6
  shaded.mix(Surface { color: patch.color, sunniness }, scene.cover(patch.outline))
}

// `kind` is from 0 to 1. Its later digits also say which way the thing is turned.
fn patch_at(offset: Vec2, kind: F32, time: F32) -> Patch {
  place = offset.rotate(direction(kind * 400))
  if kind < 0.12 { return starfish(place) }
  if kind < 0.28 { return scallop(place) }
  if kind < 0.6 { return minnow(place, time * (0.6 + kind) + kind * 90) }
  Patch { outline: 99, color: shell_color }
}

fn starfish(place: Vec2) -> Patch {
  curled = place.y.atan2(place.x) + sin(place.length() * 0.7 + place.x * 0.3) * 0.1
  on_arm = direction(modulo(curled, tau / 5) - tau / 10) * place.length()
  Patch {
    outline: to_taper(on_arm, Vec2.zero(), vec2(6, 0), 1.7, 0.45),
    color: starfish_color.mix(shell_color, smoothstep(0.7, 0.9, noise(place * 2.5)) * 0.6),
  }
}

fn scallop(place: Vec2) -> Patch {
  from_hinge = place + vec2(0, 3.2)
  ribs = cos(from_hinge.x.atan2(from_hinge.y) * 26)
  fan = max(from_hinge.length() - 6.2 - ribs * 0.12, (abs(from_hinge.x) - from_hinge.y * 0.9) * 0.7)
  ears = max(abs(from_hinge.x) - 1.7, abs(from_hinge.y - 0.6) - 0.6)
  color = shell_color.mix(shell_band_color, smoothstep(0, 1, sin(from_hinge.length() * 2.6)))
  Patch { outline: min(fan, ears), color: color * (0.88 + ribs * 0.12) }
}

// A minnow swims round its square in darts and pauses.
fn minnow(place: Vec2, time: F32) -> Patch {
  body = place.rotate(direction(-time * 0.7 - sin(time * 1.7) * 0.38))
    - vec2(4.2 + sin(time * 0.6) * 1.4, 0)
  bent = body + vec2(body.y * body.y * 0.04 + sin(time * 12 + body.y) * min(body.y, 0) * 0.12, 0)
  trunk = to_taper(bent, vec2(0, 1.5), vec2(0, -2), 0.65, 0.12)
  tail = to_taper(vec2(abs(bent.x), bent.y), vec2(0, -2), vec2(0.6, -3.1), 0.2, 0.08)
  Patch { outline: min(trunk, tail), color: minnow_color }
}
