// The taps and clicks that choose crabs. Choosing one moves the view and opens a card, so the
// second half of a double tap would land on something that the viewer hasn't seen, and it doesn't
// count.
import shading { Vec2 }

const double_tap_ms = 500
const double_tap_pixels = 30

// Its times are in milliseconds.
pub data Tap { pixel: Vec2, pressed: F64, lifted: F64 }

fn Tap.repeats(self, first: Tap) -> Bool {
  0 <= @pressed - first.lifted <= double_tap_ms
    and (@pixel - first.pixel).length() <= double_tap_pixels
}

// A place on the beach where the viewer has asked for a crab. It has no `tap` if a key asked.
pub data Pick { at: Vec2, tap: Tap? }

// Picks are `waiting` until the next frame. `choices` are the latest taps that chose a crab.
pub type Taps { waiting: List<Pick> = [], choices: List<Tap> = [] }

pub fn Taps.new() -> Taps { Taps {} }

pub fn Taps.add(edit self, pick: Pick) { @waiting.push(pick) }

// The oldest pick that counts. If it chooses a crab, say so before taking the next.
pub fn Taps.take_pick(edit self) -> Pick? {
  while not @waiting.is_empty() {
    pick = @waiting.remove(0)
    if not (pick.tap is some(tap) and @choices.any(first => tap.repeats(first))) { return pick }
  }

  none
}

pub fn Taps.note_choice(edit self, tap: Tap) {
  @choices.retain(first => tap.pressed - first.lifted <= double_tap_ms)
  @choices.push(tap)
}

// A button can't wait for a frame, so a tap that's still waiting is taken to have chosen a crab.
pub fn Taps.may_press_button(self, tap: Tap) -> Bool {
  not (@choices + @waiting.filter_map(pick => pick.tap)).any(first => tap.repeats(first))
}
