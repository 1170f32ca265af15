// The look of a burrow: a dark hole in a low rim of dug sand.
import gpu
import graphics { RenderPass }
import shading { Quad, Rgba, Vec2, mix, smoothstep, srgb }
import ./crab { Crab, Trail, digging_seconds }
import ./ground
import ./scene { Scene }
import ./shore
import ./tide { Sea }

const rim_color = srgb(0xc2a57a)

pub const slumping_seconds = 2

// `depth` is 1 for a finished hole, and less for one that's being dug or is slumping.
data Burrow { at: Vec2, radius: F32, depth: F32 }

fn Burrow.new(at: Vec2, crab_size: F32, depth: F32) -> Burrow {
  Burrow { at, radius: crab_size * 1.7 * mix(0.4, 1, depth), depth }
}

pub fn draw(edit pass: RenderPass, crabs: [Crab], trails: [Trail], sea: Sea, scene: Scene) {
  var burrows = crabs.map(crab => Burrow(crab.spoke.burrow, crab.size, 1))
  for crab in crabs {
    if crab.activity != :digging { continue }
    burrows.push(Burrow(crab.at(), crab.size, crab.dug / digging_seconds))
  }

  for trail in trails {
    if not trail.has_moved_out or trail.seconds_since_move >= slumping_seconds { continue }
    burrows.push(Burrow(trail.from, trail.size, 1 - trail.seconds_since_move / slumping_seconds))
  }

  pass.draw_quads(
    gpu.Buffer.of(burrows),
    :alpha,
    burrow => Quad.square(burrow.at, burrow.radius * 2.2),
    (pixel, burrow) => burrow.color_at(pixel.position_2d(), sea, scene),
  )
}

fn Burrow.color_at(self, at: Vec2, sea: Sea, scene: Scene) -> Rgba {
  grain = ground.grain(at, scene)
  offset = (at - @at) / @radius
  distance = offset.length() + grain * 0.3

  // The outside of the rim slopes away from the hole, and the inside toward it.
  slope = smoothstep(1.1, 1.6, distance) * 1.1 - 0.7
  rim = scene.lit(rim_color * (1 + grain), 1 + slope * offset.dot(scene.sunward))
  darkness = smoothstep(1.25, 0.6, (offset - scene.sunward * 0.15).length())

  // A crab plugs its burrow just ahead of the waves.
  openness = smoothstep(0, 30, shore.height(@at) - sea.level - sea.swing())
  (rim * (1 - darkness * 0.97)).with_alpha(
    smoothstep(2.2, 1.4, distance) * openness * smoothstep(0, 0.4, @depth)
  )
}
