import shading { vec2 }

// These are tenths of a second since the last tap, and tens of pixels.
type Gap = Int where 1 <= it <= 7
type Spot = Int where 0 <= it <= 5
data Step { gap: Gap, x: Spot, y: Spot, finds_crab: Bool, has_frame_after: Bool }

test "a tap counts unless it's within 500 ms and 30 pixels of a choice, however the frames fall" (
  steps: [Step],
) {
  var taps = Taps(), counted = List<Int>(), time = 0
  var choices = List<(Int, Step)>(), expected = List<Int>()
  for index, step in steps {
    time += step.gap * 100
    is_repeat = choices.any(((then, first)) => {
      time - then <= 500 and (step.x - first.x).pow(2) + (step.y - first.y).pow(2) <= 9
    })

    tap = Tap { pixel: vec2(F32(step.x), F32(step.y)) * 10, pressed: F64(time), lifted: F64(time) }
    if is_repeat or index == 0 or steps[index - 1].has_frame_after {
      expect taps.may_press_button(tap) == not is_repeat
    }

    if not is_repeat { expected.push(index) }
    if not is_repeat and step.finds_crab { choices.push((time, step)) }

    taps.add(Pick { at: vec2(F32(index), 0), tap })
    if not step.has_frame_after { continue }

    while taps.take_pick() is some(pick) {
      counted.push(pick.at.x.to_int_clamped())
      if steps[pick.at.x.to_int_clamped()].finds_crab and pick.tap is some(chosen) {
        taps.note_choice(chosen)
      }
    }

    expect counted == expected
  }
}
