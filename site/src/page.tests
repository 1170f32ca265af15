// Helpers for the page's tests, which open it, press it and read its panels. visit.tests adds a
// twin of the page's colony, for those that need to know where things are.
import test_tabs { BrowserTab, css, open_blank_tab, role, wait }

// Opens the page, and lets it run until `after`, which is two frames at the usual rate. A test is
// far quicker if nothing `is_drawn`.
pub fn open_beach(
  address: Str = "/?small",
  width: Int = 800,
  height: Int = 500,
  frame_rate: Int = 4,
  is_drawn: Bool = false,
  is_motion_reduced: Bool = false,
  after: Duration = 500ms,
) -> BrowserTab {
  tab = open_blank_tab()
  tab.add_gpu()
  tab.set_gpu_drawing(is_drawn)
  tab.set_reduced_motion(is_motion_reduced)
  tab.resize(width, height)
  tab.set_frame_rate(frame_rate)
  tab.visit(address)
  wait(after)
  tab
}

// ## Pressing

pub fn click_at(tab: BrowserTab, x: F64, y: F64) {
  tab.point_at(css("html"), x, y)
  click_in_place(tab)
}

pub fn click_in_place(tab: BrowserTab) {
  tab.pointer_down()
  tab.pointer_up()
}

pub fn tap_at(tab: BrowserTab, x: F64, y: F64) {
  tab.finger_down(css("html"), x, y)
  tab.finger_up()
}

// This leaves the pointer where it is.
pub fn pause_by_key(tab: BrowserTab) { tab.press_in(role(:button, "Pause"), "enter") }

// ## Reading

pub fn numbers_in(tab: BrowserTab, selector: Str) -> List<Int> {
  tab.texts(css(selector))
    .join(" ")
    .replace(",", "")
    .split(' ')
    .list()
    .filter_map(word => word.to_int())
}

pub data Counts { pellets: Int, patterns: Int }

pub fn counts(tab: BrowserTab) -> Counts {
  [pellets, patterns] = numbers_in(tab, "summary") else panic("the top panel has no counts")
  Counts { pellets, patterns }
}

pub data Grains { in_pellets: Int, on_beach: Int, together: Int }

// These only show once the counts have been clicked.
pub fn grains(tab: BrowserTab) -> Grains {
  ["Grains in pellets", in_pellets, "Grains on the beach", on_beach, "Together", together] =
    tab.texts(css(".heading :is(dt, dd)")) else panic("the top panel shows no grains")

  Grains {
    in_pellets: number_with_commas(in_pellets),
    on_beach: number_with_commas(on_beach),
    together: number_with_commas(together),
  }
}

fn number_with_commas(text: Str) -> Int {
  value = number(text.replace(",", ""))
  expect text == value.with_commas()
  value
}

// The facts on a watched crab's card.
pub data Card { mood: Text, pellets: Int, frights: Int, bargains: Int, last_meal: Text, moves: Int }

pub fn card(tab: BrowserTab) -> Card {
  expect tab.texts(css(".portrait dt"))
    == ["Mood", "Pellets this tide", "Frights", "Bargains", "Last meal", "Moves"]
  [mood, pellets, frights, bargains, last_meal, moves] =
    tab.texts(css(".portrait dd")) else panic("a label on the card has no fact")

  Card {
    mood,
    pellets: number(pellets),
    frights: number(frights),
    bargains: number(bargains),
    last_meal,
    moves: number(moves),
  }
}

fn number(text: Str) -> Int { text.to_int() else panic("that's no number") }
