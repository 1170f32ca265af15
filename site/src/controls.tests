import test_tabs { BrowserTab, css, role, wait }
import ./page { click_at, counts, open_beach }

with test_tabs

fn is_on(tab: BrowserTab, button: Str) -> Bool {
  tab.attribute(role(:button, button), "aria-pressed") == "true"
}

fn tide_after(tab: BrowserTab, time: Duration) -> Text {
  wait(time)
  tab.texts(css(".tide")).join(" ")
}

// The heading of the card that's open in the next frame, if there's one.
fn next_card(tab: BrowserTab) -> Text? {
  wait(250ms)
  tab.texts(css(".portrait h2")).first()
}

test "Pause turns Hurry off, and calling the tide leaves it on" {
  set_time_limit(3m)
  tab = open_beach()
  tab.click(role(:button, "Hurry"))
  expect tide_after(tab, 2s) == "The tide turns in 2:03."

  tab.click(role(:button, "Pause"))
  expect is_on(tab, "Pause") and not is_on(tab, "Hurry")
  expect tide_after(tab, 2s) == "The tide turns in 2:03."

  tab.click(role(:button, "Pause"))
  expect not is_on(tab, "Pause") and not is_on(tab, "Hurry")
  expect tide_after(tab, 2s) == "The tide turns in 2:01."

  tab.click(role(:button, "Hurry"))
  tab.click("Call the tide")
  expect is_on(tab, "Hurry") and tide_after(tab, 2s) == "The tide is coming in."
}

test "a right click chooses no crab, and a click on the sea closes the card" {
  set_time_limit(3m)
  tab = open_beach()
  tab.click(role(:button, "Pause"))
  tab.right_click(css("canvas"))
  expect next_card(tab) is none

  click_at(tab, 150.0, 350.0)
  expect next_card(tab) == "Crab 10"
  wait(750ms)
  tab.press("0")
  wait(1s)
  click_at(tab, 450.0, 20.0)
  expect next_card(tab) is none
}

test "W chooses no crab with Shift, and closes the card if the pointer is on the sea" {
  set_time_limit(3m)
  tab = open_beach()
  tab.click(role(:button, "Pause"))
  tab.press("0")
  wait(1s)
  tab.point_at(css("canvas"), 400.0, 300.0)
  tab.press("shift+w")
  expect next_card(tab) is none
  tab.press("w")
  expect next_card(tab) == "Crab 136"

  tab.press("0")
  wait(1s)
  tab.point_at(css("canvas"), 450.0, 20.0)
  tab.press("w")
  expect next_card(tab) is none
}

test "on a phone, a pinch zooms in and chooses no crab, and four presses zoom all the way in" {
  set_time_limit(3m)
  tab = open_beach(width: 375, height: 667)
  tab.click(role(:button, "Pause"))
  tab.click("Show all")
  expect tab.is_disabled("Zoom out")

  tab.finger_down(css("canvas"), 160.0, 350.0, finger: 1)
  tab.finger_down(css("canvas"), 210.0, 350.0, finger: 2)
  tab.finger_move(css("canvas"), 310.0, 350.0, finger: 2)
  tab.finger_up(finger: 1)
  tab.finger_up(finger: 2)
  expect tab.is_enabled("Zoom out") and next_card(tab) is none

  tab.click("Show all")
  for presses in 1..=4 {
    tab.click("Zoom in")
    expect tab.is_disabled("Zoom in") == (presses == 4)
  }
}

test "only an address that ends in ?small opens the small beach" {
  set_time_limit(10m)
  (address, patterns) = each(("/?small", 138), ("/?small#top", 2023), ("/?small&a=b", 2023))
  expect counts(open_beach(address: address)).patterns == patterns
}
