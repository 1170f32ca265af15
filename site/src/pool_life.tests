import ./daylight

test "nothing from the pools lies on sand where a crab might dig" {
  scene = daylight.scene_at(150, 0, 0.3)
  bare = Surface { color: shading.gray(0.5), sunniness: 1 }
  places = List.filled_by(40_000, k => vec2(F32(500 + k % 200 * 2), F32(200 + k / 200)))
  covered = places.filter(at => over(bare, at, scene) != bare)
  expect covered.size > 50 and covered.all(at => shore.pool_depth(at) > -6)
}
