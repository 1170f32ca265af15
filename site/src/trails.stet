// The look of what a move leaves on the sand: two rows of footprints, and a dimple for the old
// hole.
import gpu
import graphics { RenderPass }
import shading { Quad, Vec2, abs, fract, mix, smoothstep, srgb, vec2, white }
import ./burrows { slumping_seconds }
import ./crab { Trail }
import ./scene { Scene }
import ./shapes
import ./tide { Sea }
import ./water

const hollow_tint = srgb(0xa89884)

// These are in cells, for the largest crab.
const pace = 2.2
const straddle = 1.3
const dimple_radius = 3.2

pub fn draw(edit pass: RenderPass, trails: [Trail], sea: Sea, scene: Scene) {
  if trails.is_empty() { return }

  pass.draw_quads(
    gpu.Buffer.of(trails),
    :multiply,
    trail => Quad.stroke(trail.from, trail.to, dimple_radius),
    (pixel, trail) => {
      at = pixel.position_2d()
      shade = max(footprint_shade(trail, at, scene), dimple_shade(trail, at, scene))
      white.mix(hollow_tint, shade * water.spares(sea, at, scene)).opaque()
    },
  )
}

// The left and right feet take turns. From far off, their prints merge into a faint line.
fn footprint_shade(trail: Trail, at: Vec2, scene: Scene) -> F32 {
  (offset, walk) = (at - trail.from, trail.to - trail.from)
  ahead = walk.normalize_or_zero()
  place = vec2(offset.dot(ahead), offset.cross(ahead)) / trail.size
  step = fract(place.x / pace + if place.y < 0 { 0.5 } else { 0 }) - 0.5
  foot = vec2(step * pace, abs(place.y) - straddle)
  print = scene.cover(shapes.to_segment(foot, vec2(-0.15, -0.25), vec2(0.15, 0.25)) - 0.33)
  mix(smoothstep(2.4, 1, abs(place.y)) * 0.3, print * 0.8, scene.detail(1))
    * smoothstep(1.5, 3, offset.dot(ahead)) * smoothstep(0, 1, walk.length() - offset.dot(ahead))
}

// The side of the bowl that's nearer the sun is the darker.
fn dimple_shade(trail: Trail, at: Vec2, scene: Scene) -> F32 {
  offset = (at - trail.from) / (dimple_radius * trail.size)
  smoothstep(1, 0.55, offset.length()) * (0.55 + offset.dot(scene.sunward) * 0.6)
    * smoothstep(0, slumping_seconds, trail.seconds_since_move)
}
