import random
import ./daylight
import ./shore { full_beach, small_beach }
import ./territory { longest_reach }
import ./tide { Tide, washing_depth }
import ./trials { middle }

test "footprints last through the ebb and low water, and go as the flood covers them" {
  var tide = Tide(small_beach)
  while tide.stage != :high {
    tide.step(0.25)
    scene = daylight.scene_at(tide.seconds_since_high(), tide.seconds_since_high(), 0.2)
    for place in [vec2(500, 400), vec2(400, 215)] {
      (depth, left) = (tide.level() - shore.height(place), spares(Sea(tide), place, scene))
      if tide.stage is :ebbing | :low or depth < -Sea(tide).swing() { expect left == 1 }
      if tide.stage is :flooding | :high and depth > 80 { expect left == 0 }
    }
  }
}

// A pellet falls a little beside the end of the longest spoke.
test "the washing depth covers the farthest pellet of a burrow anywhere, at any point in a wave" (
  seed: u32,
) {
  var rng = random.new(seed)
  for _ in 0..1000 {
    burrow = middle(rng.below(full_beach.columns), rng.below(full_beach.rows))
    pellet = burrow + shading.direction(F32(rng.float() * 6.3)) * (longest_reach + 2)
    at_zero = Sea { level: 0, speed: F32(rng.below(50)) }
    sea = Sea { ..at_zero, level: shore.height(burrow) + washing_depth - at_zero.trough() }
    scene = daylight.scene_at(300, F32(rng.float() * 3600.0), 0.2)
    expect Water(sea, pellet, scene).sea_depth > 0
  }
}
