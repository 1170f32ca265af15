// Shows what the crabs know and the sand doesn't: each one's claim, its lane home and its nerves.
import gpu
import graphics { RenderPass }
import shading { Quad, Rgba, Vec2, abs, exp, saturate, srgb, white }
import ./colony { Colony }
import ./crab { Crab }
import ./scene { Scene }
import ./shapes

const bold_color = srgb(0x10a0d8)
const nervous_color = srgb(0xf0306a)
const lane_color = srgb(0x30e070)

// A border is `room` from the burrow, in the direction `toward`.
data Fence { toward: Vec2, room: F32 }

// A claim is a circle that's cut back by the fences from `first_fence` up to `end_fence`.
data Claim {
  burrow: Vec2,
  reach: F32,
  lane: Vec2,
  nerves: F32,
  waving: F32,
  first_fence: u32,
  end_fence: u32,
}

pub fn draw(edit pass: RenderPass, crabs: [Crab], colony: Colony, scene: Scene) {
  var claims = List<Claim>(), fences = List<Fence>()
  for crab in crabs {
    first_fence = u32(fences.size)
    for neighbor in colony.territories.neighbors[crab.id] {
      fences.push(Fence { toward: neighbor.toward, room: colony.territories.room(neighbor) })
    }

    claims.push(Claim {
      burrow: crab.spoke.burrow,
      reach: crab.reach(),
      lane: colony.lane_span(crab),
      nerves: crab.nerves,
      waving: crab.waving,
      first_fence,
      end_fence: u32(fences.size),
    })
  }

  all_fences = gpu.Buffer.of(fences)
  pass.draw_quads(
    gpu.Buffer.of(claims),
    :premultiplied,
    held => Quad.square(held.burrow, max(held.reach, held.lane.length()) + 3),
    (pixel, held) => held.color_at(pixel.position_2d() - held.burrow, all_fences, scene),
  )
}

fn Claim.color_at(self, offset: Vec2, fences: gpu.Buffer<Fence>, scene: Scene) -> Rgba {
  outline = @to_outline(offset, fences)
  thickness = min(scene.pixel * 0.5, 0.25) + scene.pixel * 0.5
  wash = scene.cover(outline) * (0.03 + @nerves * 0.3 + exp(min(outline, 0) * 0.5) * 0.3)
  strength = max(wash, scene.cover(abs(outline) - thickness))

  // Both claims flash when a bargain moves the border between them.
  tint = bold_color.mix(nervous_color, saturate(@nerves * 1.3)).mix(white, saturate(@waving - 0.6))
  lane =
    scene.cover(shapes.to_segment(offset, Vec2.zero(), @lane) - 0.45) * saturate(@lane.length())
  (tint.opaque() * strength).mix(lane_color.opaque(), lane)
}

fn Claim.to_outline(self, offset: Vec2, fences: gpu.Buffer<Fence>) -> F32 {
  var inside = @reach + 1 - offset.length()
  for index in @first_fence..@end_fence {
    fence = fences.items()[index]
    inside = shapes.blend(inside, fence.room - 0.7 - offset.dot(fence.toward), 3)
  }

  -inside
}
