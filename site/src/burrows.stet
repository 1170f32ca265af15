// The look of a burrow: a dark hole in a low rim of dug sand.
import gpu
import graphics { RenderPass }
import shading { Quad, Rgba, Vec2, smoothstep, srgb }
import ./crab { Crab }
import ./ground
import ./scene { Scene }
import ./shore
import ./water { Sea }

const rim_color = srgb(0xc2a57a)

data Burrow { at: Vec2, radius: F32 }

pub fn draw(edit pass: RenderPass, crabs: [Crab], sea: Sea, scene: Scene) {
  pass.draw_quads(
    gpu.Buffer.of(crabs.map(crab => Burrow { at: crab.spoke.burrow, radius: crab.size * 1.7 })),
    :alpha,
    burrow => Quad.square(burrow.at, burrow.radius * 2.2),
    (pixel, burrow) => burrow.color_at(pixel.position_2d(), sea, scene),
  )
}

fn Burrow.color_at(self, at: Vec2, sea: Sea, scene: Scene) -> Rgba {
  grain = ground.grain(at, scene)
  offset = (at - @at) / @radius
  distance = offset.length() + grain * 0.3

  // The outside of the rim slopes away from the hole, and the inside toward it.
  slope = smoothstep(1.1, 1.6, distance) * 1.1 - 0.7
  rim = scene.lit(rim_color * (1 + grain), 1 + slope * offset.dot(scene.sunward))
  depth = smoothstep(1.25, 0.6, (offset - scene.sunward * 0.15).length())

  // A crab plugs its burrow just ahead of the waves.
  openness = smoothstep(0, 30, shore.height(@at) - sea.level - sea.swing())
  (rim * (1 - depth * 0.97)).with_alpha(smoothstep(2.2, 1.4, distance) * openness)
}
