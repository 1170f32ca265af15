import ./shore { Shore }
import ./tide { Tide }

test "it's day all through low tide and night at high tide, and the light never jumps" {
  var tide = Tide(Shore { columns: 100, rows: 100 })
  for _ in 0..400 * 4 {
    before = scene_at(tide.seconds_since_high(), 0, 1)
    tide.step(0.25)
    scene = scene_at(tide.seconds_since_high(), 0, 1)
    expect (scene.sunlight.r - before.sunlight.r).abs() < 0.02
    expect (scene.sunward - before.sunward).length() < 0.03
    if tide.stage == :low { expect scene.night() == 0 }
    if tide.stage == :high { expect scene.night() == 1 }
  }
}
