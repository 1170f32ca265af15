import ./daylight
import ./shore { small_beach }

test "footprints last through the ebb and low water, and go as the flood covers them" {
  var tide = Tide(small_beach)
  while tide.stage != :high {
    tide.step(0.25)
    scene = daylight.scene_at(tide.seconds_since_high(), tide.seconds_since_high(), 0.2)
    for place in [vec2(500, 400), vec2(400, 215)] {
      (depth, left) = (tide.level() - shore.height(place), Sea(tide).spares(place, scene))
      if tide.stage is :ebbing | :low or depth < -Sea(tide).swing() { expect left == 1 }
      if tide.stage is :flooding | :high and depth > 80 { expect left == 0 }
    }
  }
}
