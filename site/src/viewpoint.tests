const land = Shore { columns: 3000, rows: 2000 }

test "zooming keeps the sand under the pointer where it is" {
  var viewpoint = Viewpoint(land, vec2(800, 500))
  before = viewpoint
  viewpoint.steer(Motion { x: 600.0, y: 100.0, scale: 2.0 })
  expect (viewpoint.place_under(vec2(600, 100)) - before.place_under(vec2(600, 100))).length()
    < 0.01
  expect (viewpoint.camera().size * 2 - before.camera().size).length() < 0.01
}

type Pixels = Int where 200 <= it <= 4000

test "a window of any shape is filled by the beach" (
  width: Pixels,
  height: Pixels,
  moves: [(i16, i16, u8)],
) {
  var viewpoint = Viewpoint(land, vec2(800, 500))
  for (dx, dy, scale) in moves {
    viewpoint.steer(Motion { x: 9.0, y: 9.0, dx: F64(dx), dy: F64(dy), scale: F64(scale) / 20.0 })
  }

  viewpoint.resize(vec2(F32(width), F32(height)))
  camera = viewpoint.camera()
  far_corner = camera.top_left + camera.size
  expect camera.top_left.x > -0.01 and camera.top_left.y > -0.01
  expect far_corner.x < 3000.01 and far_corner.y < 2000.01
  expect (camera.size.x / camera.size.y - F32(width) / F32(height)).abs() < 0.001
}

test "the view takes in the whole beach at high tide, unless the viewer has moved it" {
  var idle = Viewpoint(land, vec2(600, 400))
  var steered = copy idle
  steered.zoom_by(2.0)
  chosen = steered.camera()

  idle.follow_tide(Tide(land))
  steered.follow_tide(Tide(land))
  expect (idle.camera().size - vec2(3000, 2000)).length() < 0.1
  expect steered.camera() == chosen
}

test "the view follows the tide until a crab is chosen, and not again when watching stops" {
  var viewpoint = Viewpoint(land, vec2(600, 400))
  has_watched = each(false, true)
  if has_watched { viewpoint.watch(0, vec2(1000, 1000)) }
  viewpoint.stop_watching()
  before = viewpoint.camera()
  viewpoint.follow_tide(Tide(land))
  expect (viewpoint.camera() == before) == has_watched
}

// These are roughly the top panel, the card and the buttons, on a phone that's upright or on its
// side.
fn phone(is_upright: Bool) -> (Vec2, List<Cover>) {
  if is_upright {
    (vec2(375, 667), [cover(12, 12, 308, 135), cover(123, 352, 363, 547), cover(46, 567, 375, 659)])
  } else {
    (vec2(667, 375), [cover(12, 12, 308, 135), cover(415, 12, 655, 207), cover(192, 327, 659, 367)])
  }
}

fn cover(left: F32, top: F32, right: F32, bottom: F32) -> Cover {
  Cover { top_left: vec2(left, top), bottom_right: vec2(right, bottom) }
}

type Column = Int where 0 <= it < 3000
type Row = Int where 0 <= it < 2000

test "a crab is kept clear of the panels wherever it goes, even in the beach's corners" (
  is_upright: Bool,
  is_on_trip: Bool,
  walk: [(Column, Row, u8)],
) {
  (window, covers) = phone(is_upright)
  var viewpoint = Viewpoint(land, window)
  viewpoint.watch(0, vec2(1000, 1000))
  for (column, row, zoom) in walk {
    at = vec2(F32(column), F32(row))
    if zoom % 2 == 1 { viewpoint.zoom_by(F64(zoom) / 20.0) }
    before = viewpoint.camera()
    viewpoint.keep_in_sight(at, covers, is_on_trip)

    camera = viewpoint.camera()
    pixel = (at - camera.top_left) / camera.size * window
    expect 55 < pixel.x < window.x - 55 and 55 < pixel.y < window.y - 55
    expect covers.all(
      cover => (pixel - pixel.max(cover.top_left).min(cover.bottom_right)).length() > 55
    )
    expect camera.size == before.size
  }
}

test "the view slides no farther than it has to, and is back on the beach once the viewer moves it" {
  (window, covers) = phone(true)
  var viewpoint = Viewpoint(land, window)
  viewpoint.watch(0, vec2(1000, 1000))
  before = viewpoint.camera()
  viewpoint.keep_in_sight(vec2(1000, 980), covers, false)
  expect viewpoint.camera() == before
  viewpoint.keep_in_sight(vec2(1000, 1000), covers, false)
  expect viewpoint.camera().top_left.x == before.top_left.x
  expect (viewpoint.place_under(vec2(187.5, 352 - 56)).y - 1000).abs() < 0.01

  viewpoint.keep_in_sight(vec2(2999, 1999), covers, false)
  expect viewpoint.place_under(window).y > 2000
  viewpoint.zoom_by(1.0)
  expect viewpoint.place_under(window).y < 2000.01 and viewpoint.mode == :looking_away(0)
}

test "a crab is shown in a gap between the panels, however narrow" {
  var viewpoint = Viewpoint(land, vec2(320, 400))
  viewpoint.watch(0, vec2(1000, 1000))
  viewpoint.keep_in_sight(vec2(1000, 1000), [cover(0, 0, 320, 200), cover(0, 230, 320, 400)], false)
  expect viewpoint.place_under(vec2(0, 210)).y < 1000 < viewpoint.place_under(vec2(0, 220)).y
}

test "a crab that's centered stays in one part of the window, wherever on the beach it is" {
  (window, covers) = phone(true)
  var viewpoint = Viewpoint(land, window)
  viewpoint.watch(0, vec2(1000, 1000))
  for at in [vec2(1000, 1000), vec2(1005, 998), vec2(2999, 1999), vec2(0, 0)] {
    viewpoint.keep_in_sight(at, covers, true)
    expect (viewpoint.place_under(vec2(187.5, 352 - 56)) - at).length() < 0.01
  }
}

type Act =
  | watch(Column, Row)
  | follow(Column, Row, is_on_trip: Bool)
  | stop_watching
  | zoom(u8)
  | show_all
  | turn_phone

fn is_past_edge(camera: Camera2d) -> Bool {
  far_corner = camera.top_left + camera.size
  min(camera.top_left.x, camera.top_left.y) < -0.1 or far_corner.x > 3000.1 or far_corner.y > 2000.1
}

test "the view is only past the edge for a watched crab, and Show all can then bring it back" (
  acts: [Act],
) {
  var is_upright = true, is_on_trip = false
  var viewpoint = Viewpoint(land, phone(is_upright).0)
  for act in acts {
    match act {
      :watch(column, row) => viewpoint.watch(0, vec2(F32(column), F32(row)))
      :follow(column, row, is_moving) => if viewpoint.watched() is not none {
        is_on_trip = is_moving
        viewpoint.keep_in_sight(vec2(F32(column), F32(row)), phone(is_upright).1, is_on_trip)
      }
      :stop_watching => viewpoint.stop_watching()
      :zoom(tenths) => viewpoint.zoom_by(F64(tenths) / 10.0)
      :show_all => {
        viewpoint.zoom_by(0.0)
        expect not is_past_edge(viewpoint.camera()) and not viewpoint.can_zoom_out()
      }
      :turn_phone => {
        is_upright = not is_upright
        viewpoint.resize(phone(is_upright).0)
      }
    }

    if is_past_edge(viewpoint.camera()) {
      expect viewpoint.watched() is not none and (is_on_trip or viewpoint.can_zoom_out())
    }
  }
}
