import test_tabs { BrowserTab, css, open_tab, wait }
import ./page { card, counts, grains, numbers_in, open_beach, pause_by_key }
import ./shore
import ./visit { Visit }

with test_tabs

// The top panel's lines on the tide, on the pellets and on moving house, if it has that one.
fn headlines(tab: BrowserTab) -> List<Text> { tab.texts(css(".tide, summary, .moves span")) }

test "the full beach has thousands of patterns, and its grains keep their total" {
  set_time_limit(12m)
  tab = open_beach(address: "/")
  tab.click(css("summary"))
  (shown, before) = (counts(tab), grains(tab))
  expect shown.patterns > 2000 and shown.pellets > shown.patterns * 100
  expect shown.pellets * 42 < before.in_pellets < shown.pellets * 170

  wait(2s)
  after = grains(tab)
  expect after.in_pellets > before.in_pellets
  for tally in [before, after] {
    expect tally.in_pellets + tally.on_beach == tally.together == 3360 * 2100 * 200
  }
}

test "the countdown stops while the beach is paused, and runs five times as fast in a hurry" {
  set_time_limit(3m)
  tab = open_beach(after: 1s)
  tab.click("Pause")
  wait(10s)
  expect tab.texts(css(".tide")) == ["The tide turns in 2:12."]
  tab.click("Pause")
  wait(10s)
  expect tab.texts(css(".tide")) == ["The tide turns in 2:02."]
  tab.click("Hurry")
  wait(2s)
  expect tab.texts(css(".tide")) == ["The tide turns in 1:52."]
}

test "a beach that's left alone has these counts in its second tide, and in its third" {
  set_time_limit(15m)
  tab = open_beach()
  tab.click(css("summary"))
  expect grains(tab).in_pellets == 2_463_974

  wait(400s)
  expect headlines(tab)
    == ["The tide turns in 1:33.", "34,153 pellets in 138 patterns", "28 crabs moved this tide"]
  expect grains(tab).in_pellets == 3_346_056

  wait(360s)
  expect headlines(tab)
    == ["The tide turns in 1:33.", "35,962 pellets in 138 patterns", "26 crabs moved this tide"]
  expect grains(tab).in_pellets == 3_541_992
}

test "the full beach has these counts at first, and after a tide that's called and hurried" {
  set_time_limit(15m)
  tab = open_beach(address: "/")
  tab.click(css("summary"))
  expect tab.texts(css("summary")) == ["411,489 pellets in 2,023 patterns"]

  tab.click("Call the tide")
  tab.click("Hurry")
  wait(40s)
  expect headlines(tab)
    == ["The tide turns in 2:44.", "284,777 pellets in 2,001 patterns", "166 crabs moved this tide"]
  expect grains(tab).in_pellets == 27_653_483 and grains(tab).on_beach == 1_383_546_517
}

test "the beach stands still while its tab is hidden" {
  set_time_limit(3m)
  tab = open_beach()
  tab.hide()
  wait(60s)
  tab.show()
  wait(1s)
  expect headlines(tab) == ["The tide turns in 2:12.", "25,408 pellets in 138 patterns"]
}

test "a browser with no GPU is told so" {
  expect open_tab("/").is_visible("This page needs WebGPU.")
}

test "the page says so while the GPU is lost, and carries on once it's back" {
  set_time_limit(3m)
  tab = open_beach()
  tab.lose_gpu(missing_for: 3s)
  wait(2500ms)
  expect tab.is_visible("This page needs WebGPU.")
  wait(3s)
  expect tab.has_text(css(".tide"), "The tide turns in 2:1")
}

test "losing the GPU loses nothing that has happened on the beach" {
  set_time_limit(3m)
  tab = open_beach()
  wait(5s)
  tab.click("Pause")
  before = tab.texts(css(".tide, summary"))
  tab.lose_gpu(missing_for: 1s)
  wait(5s)
  expect tab.texts(css(".tide, summary")) == before
}

test "the view draws back by itself as the tide comes in" {
  set_time_limit(3m)
  tab = open_beach()
  expect not tab.is_disabled("Zoom out")
  tab.click("Call the tide")
  tab.click("Hurry")
  wait(10s)
  expect tab.is_disabled("Zoom out")
}

test "the hint shows at first, and then gets out of the way" {
  set_time_limit(3m)
  tab = open_beach()
  expect tab.has_text(css(".hint"), "Pass your shadow over the crabs.")
  wait(25s)
  expect not tab.is_visible(css(".hint"))
}

test "the keys still move the view after a button has been pressed" {
  set_time_limit(3m)
  tab = open_beach()
  tab.click("Claims")
  expect not tab.is_disabled("Zoom out")
  tab.press("0")
  expect tab.is_disabled("Zoom out")
}

// Some buttons disable themselves when they're pressed, and so lose the focus.
test "the keys zoom the view wherever the focus is, and whichever control was used last" {
  set_time_limit(6m)
  tab = open_beach()
  for _ in 0..tab.count(css("button, summary")) {
    tab.press("tab")
    expect keys_zoom(tab)
  }

  for control in ["Zoom in", "Zoom out", "Show all", "Claims", "Call the tide", css("summary")] {
    tab.press_in(control, "enter")
    wait(250ms)
    expect keys_zoom(tab)
  }
}

fn keys_zoom(tab: BrowserTab) -> Bool {
  tab.press("0")
  shows_all = tab.is_disabled("Zoom out")
  tab.press("+")
  shows_all and not tab.is_disabled("Zoom out")
}

test "the last pattern that the flood leaves is counted in the singular" {
  set_time_limit(6m)
  tab = open_beach()
  tab.click("Call the tide")
  wait(50s)
  while counts(tab).patterns > 1 { wait(250ms) }
  expect tab.texts(css("summary"))[0].ends_with(" pellets in 1 pattern")
}

test "the top panel counts the uncovered crabs that are moving house, and then those that moved" {
  set_time_limit(12m)
  var visit = Visit(is_drawn: false), most_moving = 0
  tab = visit.tab
  visit.reach_high_tide()
  visit.play_until(twin => twin.tide.stage == :ebbing)
  expect visit.twin.crabs.any(crab => crab.hunger.is_hungry) and not tab.is_visible(css(".moves"))
  for _ in 0..20 {
    visit.play(12)
    moved = visit.twin.crabs.sum(crab => crab.moves)
    moving = visit.twin.crabs.count(crab => {
      crab.hunger.wants_to_move() and shore.height(crab.spoke.burrow) >= visit.twin.tide.level()
    })

    shown = if moving > 0 { [moving] } else { [moved] }
    expect numbers_in(tab, ".moves span") == shown.filter(count => count > 0)
    expect tab.is_visible("Watch one") == (moving > 0)
    most_moving = max(most_moving, moving)
  }

  expect most_moving > 5
  expect tab.is_visible("{visit.twin.crabs.sum(crab => crab.moves)} crabs moved this tide")
}

test "Watch one opens a walker's card without startling it, even if the shadow is on the beach" {
  set_time_limit(12m)
  var visit = Visit(is_drawn: false)
  tab = visit.tab
  visit.reach_high_tide()
  visit.play_until(twin => twin.crabs.any(crab => crab.activity == :moving))

  // The shadow comes down in the middle of the window, which is where the crab is about to be.
  walker = visit.twin.crabs.first_where(crab => crab.activity == :moving) else panic("nobody walks")
  tab.click("Pause")
  tab.press("shift+down")
  wait(1s)
  tab.press_in("Watch one", "enter")
  pause_by_key(tab)

  var story = List<Text>()
  for _ in 0..8 * 4 {
    wait(250ms)
    doing = tab.texts(css(".portrait p"))[0]
    if not story.has(doing) { story.push(doing) }
    facts = card(tab)
    if story.size <= 2 {
      expect (facts.pellets, facts.frights, facts.moves) == (0, walker.frights, 0)
    }
  }

  expect tab.is_visible("Crab {walker.id + 1}")
  expect story[..2] == ["Moving house", "Digging a new burrow"]
  expect card(tab).last_meal == "{walker.hunger.last_meal else 0} pellets, hungry"
  expect card(tab).moves == 1
}
