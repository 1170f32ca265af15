// The light, which goes through a day with each tide. The water leaves at dawn, returns at sunset,
// and stands highest under the moon.
import shading { Rgb, direction, mix, rgb, smoothstep }
import ./scene { Scene }

// `second` counts from the start of the ebb, and `bearing` is the sun's angle in the picture.
data Hour { second: F32, bearing: F32, shadow_length: F32, sun: Rgb, sky: Rgb }

fn hour(second: F32, bearing: F32, shadow_length: F32, sun: Rgb, sky: Rgb) -> Hour {
  Hour { second, bearing, shadow_length, sun, sky }
}

const midnight = hour(0, -1.6, 1.2, rgb(0.08, 0.13, 0.24), rgb(0.04, 0.07, 0.17))
const dawn = hour(20, -0.5, 1.7, rgb(0.6, 0.36, 0.36), rgb(0.28, 0.27, 0.48))
const morning = hour(60, -0.9, 1.3, rgb(0.76, 0.68, 0.6), rgb(0.27, 0.33, 0.5))
const noon = hour(150, -1.9, 1, rgb(0.82, 0.78, 0.68), rgb(0.27, 0.34, 0.5))
const afternoon = hour(265, -2.4, 1.5, rgb(0.95, 0.68, 0.4), rgb(0.24, 0.27, 0.43))
const sunset = hour(310, -2.7, 1.8, rgb(0.85, 0.36, 0.2), rgb(0.23, 0.22, 0.42))
const dusk = hour(330, -2.5, 1.5, rgb(0.14, 0.13, 0.26), rgb(0.08, 0.1, 0.25))

const day = [
  midnight,
  dawn,
  morning,
  noon,
  afternoon,
  sunset,
  dusk,
  Hour { ..midnight, second: 360 },
]

pub fn scene_at(second: F32, time: F32, pixel: F32) -> Scene {
  next = day.find_where(later => later.second > second) else day.size - 1
  (from, to) = (day[next - 1], day[next])
  amount = smoothstep(from.second, to.second, second)
  Scene {
    pixel,
    time,
    sunward: direction(mix(from.bearing, to.bearing, amount)),
    shadow_length: mix(from.shadow_length, to.shadow_length, amount),
    sunlight: from.sun.mix(to.sun, amount),
    skylight: from.sky.mix(to.sky, amount),
  }
}
