// The taps and clicks that choose crabs, and the whole rule about double taps. Choosing a crab
// moves the view and opens a card, so a second tap would land on something that the viewer hasn't
// seen. A tap that repeats one that chose a crab is dropped: on the sand by `take_pick`, and on a
// panel by `drop_if_repeated`. A key is never dropped.
import browser
import shading { Vec2 }
import ./pointer { pixel_of }

const double_tap_ms = 500
const double_tap_pixels = 30

// Its times are in milliseconds.
data Tap { pixel: Vec2, pressed: F64, lifted: F64 }

fn Tap.repeats(self, first: Tap) -> Bool {
  0 <= @pressed - first.lifted <= double_tap_ms
    and (@pixel - first.pixel).length() <= double_tap_pixels
}

// A place on the beach where the viewer has asked for a crab. It has no `tap` if a key asked.
data Pick { at: Vec2, tap: Tap? }

// Picks are `waiting` until the next frame. `choices` are the latest taps that chose a crab.
type Taps { waiting: List<Pick> = [], choices: List<Tap> = [] }

fn Taps.new() -> Taps { Taps {} }

fn Taps.add(edit self, pick: Pick) { @waiting.push(pick) }

// The oldest pick that counts. If it chooses a crab, say so before taking the next.
fn Taps.take_pick(edit self) -> Pick? {
  while not @waiting.is_empty() {
    pick = @waiting.remove(0)
    if not (pick.tap is some(tap) and @choices.any(first => tap.repeats(first))) { return pick }
  }

  none
}

fn Taps.note_choice(edit self, tap: Tap) {
  @choices.retain(first => tap.pressed - first.lifted <= double_tap_ms)
  @choices.push(tap)
}

// A button can't wait for a frame, so a tap that's still waiting is taken to have chosen a crab.
fn Taps.may_press_button(self, tap: Tap) -> Bool {
  not (@choices + @waiting.filter_map(pick => pick.tap)).any(first => tap.repeats(first))
}

// ## On the page

var recent = Taps()
var last_press = Tap { pixel: Vec2.zero(), pressed: 0, lifted: 0 }

// This has to hear each press, whether it's on the beach or on a panel.
pub fn note_press(event: PointerEvent) {
  @last_press = Tap { pixel: pixel_of(event), pressed: event.time_stamp, lifted: event.time_stamp }
}

fn tap_ended_by(event: PointerEvent) -> Tap { Tap { ..@last_press, lifted: event.time_stamp } }

pub fn pick_by_tap(at: Vec2, event: PointerEvent) {
  @recent.add(Pick { at, tap: tap_ended_by(event) })
}

pub fn pick_by_key(at: Vec2) { @recent.add(Pick { at, tap: none }) }

// Calls `choose` for each pick that counts. That returns whether it chose a crab.
pub fn answer_picks(choose: fn(Vec2) -> Bool) {
  while @recent.take_pick() is some(pick) {
    if choose(pick.at) and pick.tap is some(tap) { @recent.note_choice(tap) }
  }
}

// This is for a button that chooses a crab. A key's click has a count of 0.
pub fn note_choice_by_button(event: PointerEvent) {
  if event.click_count > 0 { @recent.note_choice(tap_ended_by(event)) }
}

// These come before any control's own handler, so no control has to think about double taps. A
// mousedown would move the focus to a button, or select a word of the card.
pub fn guard_panels() {
  window.on_mousedown(event => drop_if_repeated(event), capture: true)
  window.on_click(event => drop_if_repeated(event), capture: true)
}

// `detail` is 0 if a key made the click.
fn drop_if_repeated(event: MouseEvent) {
  if event.detail == 0 or @recent.may_press_button(@last_press) { return }

  event.prevent_default()
  event.stop_propagation()
}
