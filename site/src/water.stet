// The look of the sea, its surf, and the pools that it leaves. tide.stet says how far it reaches.
import math
import shading {
  Rgb, Vec2, direction, exp, floor, fract, mix, noise, rgb, saturate, sin, smoothstep, srgb, tanh,
  vec2, white,
}
import ./ground { Surface }
import ./scene { Scene }
import ./shapes
import ./shore
import ./tide { Sea }

const wave_seconds = 6
const draining_seconds = 3.5

// A wave runs up the beach for this share of its time, and slides back for the rest.
const run_up = 0.4

const shallows_color = srgb(0x0c9cb0)
const deeps_color = srgb(0x12679e)

// Plankton light up the sea after dark.
const plankton_glow = rgb(0.05, 0.7, 0.8)

// How much of each color is lost for each unit of depth.
const absorption = rgb(0.02, 0.006, 0.0065)

// The water at one place. The depths are negative where it's dry. `wave` counts the waves that have
// come in here, and `smoothed` is how far they have melted the pellets, from 0 to 1.
pub data Water { sea_depth: F32, pool_depth: F32, wave: F32, smoothed: F32, wetness: F32 }

pub fn Water.new(sea: Sea, at: Vec2, scene: Scene) -> Water {
  wave = scene.time / wave_seconds + noise(vec2(at.x * 0.005, 0.5)) * 0.45 + at.x * 0.0005
  swing = sea.swing()
  surge = smoothstep(0, run_up, fract(wave)) * smoothstep(1, run_up, fract(wave))
  edge = sea.level + swing * (surge * 2 - 1)

  // The last wave's crest reached up from wherever the tide stood then. On the ebb, what matters
  // is how long the sand takes to drain.
  seconds_ago = if sea.speed < 0 { draining_seconds } else { fract(wave - run_up) * wave_seconds }
  last_crest = sea.level - sea.speed * seconds_ago + swing
  unevenness = noise(at * vec2(0.035, 0.02)) * 14 + noise(at * 0.15) * 2.5
  height = shore.height(at) + unevenness
  soaking = max(edge, last_crest) - height
  Water {
    sea_depth: edge - height,
    pool_depth: tanh(shore.pool_depth(at) * 0.11 - unevenness * 0.018) * 48,
    wave,
    smoothed: smoothstep(0, 36, soaking),
    wetness: smoothstep(-6, 2 - min(sea.speed, 0) * 3, soaking),
  }
}

// How much is left here of a mark that has been made since the ebb, from 0 to 1.
pub fn spares(sea: Sea, at: Vec2, scene: Scene) -> F32 {
  if sea.speed < 0 { 1 } else { 1 - Water(sea, at, scene).smoothed }
}

fn Water.depth(self) -> F32 { max(@sea_depth, @pool_depth) }

// The place on the bottom that's seen through the ripples here.
pub fn Water.bottom_under(self, at: Vec2, scene: Scene) -> Vec2 {
  if @depth() <= 0 { return at }
  at + wobble(at, scene.time) * (smoothstep(0, 60, @depth()) * 0.7)
}

fn wobble(at: Vec2, time: F32) -> Vec2 {
  direction(at.y * 0.21 + sin(at.x * 0.13 + time) * 1.5 - time * 2)
    + direction(at.x * 0.17 + sin(at.y * 0.11) * 2 + time * 1.3) * 0.7
}

// The color of a surface, with whatever water is over it.
pub fn Water.over(self, bottom: Surface, at: Vec2, scene: Scene) -> Rgb {
  sheen = scene.skylight * (@wetness * 0.05)
  exposed = scene.lit(bottom.color * (1 - @wetness * 0.32), bottom.sunniness) + sheen
  if @depth() < -3 - scene.pixel { return exposed }

  lip_shadow = smoothstep(-3, 0, @depth()) * 0.25
  foam_color = scene.lit(white, 0.9) + plankton_glow * scene.night()
  flooded = @through_water(bottom, at, scene).mix(foam_color, @foam(at, scene))
  (exposed * (1 - lip_shadow)).mix(flooded, scene.cover(-@depth()))
}

fn Water.through_water(self, bottom: Surface, at: Vec2, scene: Scene) -> Rgb {
  depth = max(@depth(), 0)
  web = shapes.to_web((at + wobble(at * 0.8, scene.time * 0.7) * 2.2) * 0.085)
  caustics = mix(0.2, exp(web * -9), scene.detail(3)) * smoothstep(0, 40, depth)
  seen = scene.lit(bottom.color, bottom.sunniness * (0.85 + caustics * 1.5))

  clarity = (absorption * -(depth + 12)).map(exp)
  sea_color = shallows_color.mix(deeps_color, smoothstep(150, 900, depth))
  swell = sin(@swell(at) * math.tau) * smoothstep(0, 200, @sea_depth)
  seen * clarity
    + scene.lit(sea_color, 0.9 + swell * 0.14 + caustics * 0.3) * (white - clarity)
    + plankton_glow * (@twinkle(at, swell, scene) * scene.night())
    + scene.skylight * (0.07 + smoothstep(2, 0, depth) * 0.2)
}

// Each swell wakes the plankton as it passes. The specks come in two sizes, to be seen from near
// and from far.
fn Water.twinkle(self, at: Vec2, swell: F32, scene: Scene) -> F32 {
  if scene.night() == 0 { return 0 }

  stirred = smoothstep(-0.6, 1, swell) * smoothstep(0.25, 0.9, noise(at * 0.004 + scene.time * 0.1))
  specks = mix(speck(at / 17, scene.time), speck(at / 3.5, scene.time), scene.detail(1))
  (specks * (0.1 + stirred * 1.6) + stirred * stirred * 0.05) * smoothstep(0, 60, @sea_depth)
}

fn speck(at: Vec2, time: F32) -> F32 {
  chance = shapes.scatter(at.map(floor))
  distance = (at.map(fract) - 0.2 - chance * 0.6).length()
  smoothstep(0.2, 0, distance) * saturate(sin(time * (1 + chance.y * 2) + chance.x * 90))
}

// This is a whole number on the crest of each wave that's following the first one in.
fn Water.swell(self, at: Vec2) -> F32 { @sea_depth / 120 + @wave + noise(at * 0.012) * 0.45 }

// Foam is solid at the front of a wave, and opens into lace behind it.
fn Water.foam(self, at: Vec2, scene: Scene) -> F32 {
  if not (-2 - scene.pixel < @sea_depth < 420) { return 0 }

  behind = fract(@swell(at))
  following = exp(behind * -6) * smoothstep(0, 0.04, behind) * smoothstep(420, 60, @sea_depth)
  amount = max(exp(max(@sea_depth, 0) / -17), following * 0.8) * (0.55 + noise(at * 0.05) * 0.7)

  // The lace is tied partly to the wave's edge, so that it's dragged along.
  drifting = vec2(at.x, at.y * 0.3 - @sea_depth * 0.9) + wobble(at * 1.3, scene.time * 0.3) * 1.3
  froth = (noise(drifting * 0.5) + noise(drifting * 1.9) - 1) * scene.detail(1)
  holes = shapes.to_web(drifting * 0.14) + froth * 0.15
  lace = smoothstep(0.1, -0.3, holes - amount * 0.62) * saturate(amount * 3) + amount * 0.15
  lip = smoothstep(4, 1, @sea_depth + froth * 2)
  saturate(max(mix(amount, lace, scene.detail(2.5)), lip)) * (0.86 + froth * 0.14)
}
