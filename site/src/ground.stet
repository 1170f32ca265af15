// The look of bare sand.
import shading { Rgb, Vec2, cos, noise, smoothstep, srgb, vec2 }
import ./scene { Scene }
import ./shore

const drained_sand = srgb(0xcbab7c)
const damp_sand = srgb(0xab8d66)
const soaked_sand = srgb(0x98876a)

// A spot on the beach before it's lit.
pub data Surface { color: Rgb, sunniness: F32 }
pub Surface is vector

pub fn Surface.mix(self, other: Surface, amount: F32) -> Surface { self + (other - self) * amount }

pub fn surface_at(at: Vec2, scene: Scene) -> Surface {
  patches = noise(at * vec2(0.004, 0.011)) * 0.75 + noise(at * 0.035) * 0.25
  seepage = smoothstep(-34, 2, shore.pool_depth(at))
  color = damp_sand.mix(drained_sand, patches).mix(soaked_sand, seepage * 0.8)
  Surface {
    color: color * (1 + grain(at, scene)),
    sunniness: 1 + ripples(at, scene) * (0.07 + seepage * 0.16) * scene.shadow_length,
  }
}

// Specks that are lighter or darker than their surroundings, at two sizes.
pub fn grain(at: Vec2, scene: Scene) -> F32 {
  turned = at.rotate(vec2(0.8, 0.6))
  (noise(turned * 1.9) - 0.5) * 0.14 * scene.detail(0.5)
    + (noise(turned * 7) - 0.5) * 0.34 * scene.detail(0.2)
}

// The slope of the ridges that the last tide left.
fn ripples(at: Vec2, scene: Scene) -> F32 {
  phase = at.y * 0.42 + at.x * 0.1 + noise(at * vec2(0.022, 0.015)) * 14
  cos(phase + cos(phase) * 0.5) * scene.detail(6)
}
