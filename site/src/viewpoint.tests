const land = Shore { columns: 3000, rows: 2000 }

test "zooming keeps the sand under the pointer where it is" {
  var viewpoint = Viewpoint(land, vec2(800, 500))
  before = viewpoint
  viewpoint.follow(Motion { x: 600.0, y: 100.0, scale: 2.0 })
  expect (viewpoint.place_under(vec2(600, 100)) - before.place_under(vec2(600, 100))).length()
    < 0.01
  expect (viewpoint.camera().size * 2 - before.camera().size).length() < 0.01
}

type Pixels = Int where 200 <= it <= 4000

test "a window of any shape is filled by the beach" (
  width: Pixels,
  height: Pixels,
  moves: [(i16, i16, u8)],
) {
  var viewpoint = Viewpoint(land, vec2(800, 500))
  for (dx, dy, scale) in moves {
    viewpoint.follow(Motion { x: 9.0, y: 9.0, dx: F64(dx), dy: F64(dy), scale: F64(scale) / 20.0 })
  }

  viewpoint.resize(vec2(F32(width), F32(height)))
  camera = viewpoint.camera()
  far_corner = camera.top_left + camera.size
  expect camera.top_left.x > -0.01 and camera.top_left.y > -0.01
  expect far_corner.x < 3000.01 and far_corner.y < 2000.01
  expect (camera.size.x / camera.size.y - F32(width) / F32(height)).abs() < 0.001
}

test "the view takes in the whole beach at high tide, unless the viewer has moved it" {
  var idle = Viewpoint(land, vec2(600, 400))
  var steered = copy idle
  steered.zoom_by(2.0)
  chosen = steered.camera()

  idle.watch_tide(Tide(land))
  steered.watch_tide(Tide(land))
  expect (idle.camera().size - vec2(3000, 2000)).length() < 0.1
  expect steered.camera() == chosen
}
