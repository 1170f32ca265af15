// What every shader needs to know about this frame.
import shading { Rgb, Rgba, Vec2, smoothstep }

// `pixel` is the width of one of the picture's pixels, in cells. `sunward` points toward the sun,
// and a shadow is `shadow_length` times as long as its maker is tall.
pub data Scene {
  pixel: F32,
  time: F32,
  sunward: Vec2,
  shadow_length: F32,
  sunlight: Rgb,
  skylight: Rgb,
}

// How a color looks when it gets this share of the sunlight that flat ground does.
pub fn Scene.lit(self, color: Rgb, sunniness: F32) -> Rgb {
  color * (@skylight + @sunlight * sunniness)
}

// How much of a pixel a shape covers, if its outline is this many cells away. Inside is negative.
pub fn Scene.cover(self, distance: F32) -> F32 { smoothstep(@pixel * 0.7, @pixel * -0.7, distance) }

// Fades a pattern out as its features get too small for the pixels, where they would shimmer.
pub fn Scene.detail(self, feature_size: F32) -> F32 {
  smoothstep(feature_size * 1.2, feature_size * 0.4, @pixel)
}

// The sunniness of a place on a ball, which is measured from its top in radii.
pub fn Scene.on_ball(self, place: Vec2) -> F32 {
  upward = max(1 - place.length_squared(), 0).sqrt()
  max(upward * 0.95 + place.dot(@sunward) * (0.5 + @shadow_length * 0.25), 0)
}

// A shadow of this strength, as a premultiplied color to lay over sunlit sand.
pub fn Scene.shadow(self, strength: F32) -> Rgba {
  (@skylight * 0.04).with_alpha(@sunlight.g / (@sunlight.g + @skylight.g)) * strength
}

// This goes from 0 by day to 1 after dark.
pub fn Scene.night(self) -> F32 { smoothstep(0.55, 0.15, @sunlight.r) }
