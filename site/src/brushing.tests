// "Brush away", as the viewer sees it on the page.
import test_tabs { css, role, wait }
import ./visit { Visit }

with test_tabs

// The top panel's pellets and patterns, and then its three counts of grains if it's open.
fn counts(visit: Visit) -> List<Int> {
  visit.tab.texts(css("summary, .heading dd"))
    .join(" ")
    .replace(",", "")
    .split(' ')
    .list()
    .filter_map(word => word.to_int())
}

fn card(visit: Visit) -> List<Text> { visit.tab.texts(css(".portrait dd")) }

test "on a paused beach, brushing changes the top panel's counts, and leaves the card as it was" {
  set_time_limit(12m)
  var visit = Visit(has_pellets: false)
  visit.tab.click(role(:button, "Pause"))
  crab = visit.crabs_at_work()[0]
  visit.tap_crab(crab)
  visit.tab.set_gpu_drawing(false)
  visit.tab.click(css("summary"))
  (before, story, time) = (counts(visit), card(visit), visit.tab.texts(css(".tide")))
  pellets = visit.twin.beach.sand.patterns[crab.id]
  grains = pellets.sum(pellet => pellet.grains)

  visit.tab.click("Brush away")
  wait(250ms)
  expect counts(visit) == [
    before[0] - pellets.size,
    before[1] - 1,
    before[2] - grains,
    before[3] + grains,
    115_200_000,
  ]

  wait(3s)
  expect card(visit) == story and story[1] == "{pellets.size}"
  expect visit.tab.is_disabled("Brush away") and visit.tab.texts(css(".tide")) == time
}

test "on a phone, the button is in view and clear of the burrow, and a tap or the keys press it" {
  set_time_limit(12m)
  var visit = Visit(has_pellets: false, width: 375, height: 667)
  visit.tab.click(role(:button, "Pause"))
  crab = visit.crabs_at_work().first_where(crab => {
    visit.twin.beach.lanes[crab.id].left_to_sift() > 5 and 150 < visit.pixel_of(crab.at()).1 < 450
  }) else panic("nobody has far to go")

  (x, y) = visit.pixel_of(crab.at())
  visit.tab.finger_down(css("canvas"), x, y)
  visit.tab.finger_up()
  visit.sight.lean_over(crab.spoke.burrow)
  visit.skip_ahead(1500ms)
  expect visit.follows_in_the_clear(crab) and visit.color_at(crab.spoke.burrow).r < 70
  button = visit.tab.bounding_box("Brush away")
  expect 0 <= button.x <= 375.0 - button.width and 0 <= button.y <= 667.0 - button.height
  expect not visit.tab.bounding_boxes(css(".heading, .toolbar")).any(box => box.overlaps(button))

  visit.tab.set_gpu_drawing(false)
  patterns = counts(visit)[1]
  visit.tab.tap("Brush away")
  wait(250ms)
  expect counts(visit)[1] == patterns - 1 and visit.tab.is_disabled("Brush away")

  visit.tab.click(role(:button, "Pause"))
  wait(1s)
  visit.tab.click(role(:button, "Pause"))
  patterns_again = counts(visit)[1]
  for _ in 0..visit.tab.count(css("button, summary")) + 2 {
    if not visit.tab.is_focused("Brush away") { visit.tab.press("tab") }
  }

  visit.tab.press("enter")
  wait(250ms)
  expect counts(visit)[1] == patterns_again - 1 and visit.tab.is_disabled("Brush away")
  expect card(visit)[2] == "{crab.frights}"

  visit.tab.press("0")
  expect visit.tab.is_disabled("Zoom out")
  visit.tab.press("+")
  expect not visit.tab.is_disabled("Zoom out")

  // The card scrolls in a window that's too short for it.
  visit.tab.resize(568, 320)
  expect visit.tab.bounding_box(css(".portrait")).y >= 0
}
