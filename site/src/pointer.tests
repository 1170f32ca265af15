import ./shore { small_beach }

test "a mouse that leaves makes a stroke of zero, and one that a panel covers makes none" {
  (leaves_at, stroke) = each((301.0, some(Vec2.zero())), (300.0, none))
  var pointer = Pointer(), sight = Viewpoint(small_beach, vec2(800, 500))
  pointer.move(PointerEvent { x: 300.0, y: 200.0 }, edit sight)
  expect pointer.pixel == vec2(300, 200) and pointer.take_stroke() is not none

  pointer.leave(PointerEvent { x: leaves_at, y: 200.0 })
  expect pointer.pixel is none and pointer.take_stroke() == stroke
}
