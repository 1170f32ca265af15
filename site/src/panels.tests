import test_tabs { BrowserTab, css, open_blank_tab, open_tab, wait }
import ./colony { Colony }
import ./shore
import ./world

with test_tabs

// These tests only read, so nothing is drawn.
fn open_beach(address: Str) -> BrowserTab {
  tab = open_blank_tab()
  tab.add_gpu()
  tab.set_gpu_drawing(false)
  tab.set_frame_rate(4)
  tab.visit(address)
  wait(1s)
  tab
}

fn numbers_in(tab: BrowserTab, selector: Str) -> List<Int> {
  tab.texts(css(selector))
    .join(" ")
    .replace(",", "")
    .split(' ')
    .list()
    .filter_map(word => word.to_int())
}

test "the full beach has thousands of patterns, and its grains keep their total" {
  set_time_limit(12m)
  tab = open_beach("/")
  tab.click(css("summary"))
  (pellets, patterns) = (numbers_in(tab, "summary")[0], numbers_in(tab, "summary")[1])
  before = numbers_in(tab, ".heading dd")
  expect patterns > 2000 and pellets > patterns * 100
  expect pellets * 42 < before[0] < pellets * 170

  wait(2s)
  after = numbers_in(tab, ".heading dd")
  expect after[0] > before[0]
  for grains in [before, after] {
    expect grains[0] + grains[1] == grains[2] == 3360 * 2100 * 200
  }
}

test "the countdown stops while the beach is paused, and runs five times as fast in a hurry" {
  set_time_limit(3m)
  tab = open_beach("/?small")
  tab.click("Pause")
  wait(10s)
  expect tab.texts(css(".tide")) == ["The tide turns in 2:12."]
  tab.click("Pause")
  wait(10s)
  expect tab.texts(css(".tide")) == ["The tide turns in 2:02."]
  tab.click("Hurry")
  wait(2s)
  expect tab.texts(css(".tide")) == ["The tide turns in 1:52."]
}

test "a browser with no GPU is told so" {
  expect open_tab("/").is_visible("This page needs WebGPU.")
}

test "the page says so while the GPU is lost, and carries on once it's back" {
  set_time_limit(3m)
  tab = open_beach("/?small")
  tab.lose_gpu(missing_for: 3s)
  wait(2500ms)
  expect tab.is_visible("This page needs WebGPU.")
  wait(3s)
  expect tab.has_text(css(".tide"), "The tide turns in 2:1")
}

test "losing the GPU loses nothing that has happened on the beach" {
  set_time_limit(3m)
  tab = open_beach("/?small")
  wait(5s)
  tab.click("Pause")
  before = tab.texts(css(".tide, summary"))
  tab.lose_gpu(missing_for: 1s)
  wait(5s)
  expect tab.texts(css(".tide, summary")) == before
}

test "the view draws back by itself as the tide comes in" {
  set_time_limit(3m)
  tab = open_beach("/?small")
  expect not tab.is_disabled("Zoom out")
  tab.click("Call the tide")
  tab.click("Hurry")
  wait(10s)
  expect tab.is_disabled("Zoom out")
}

test "the hint shows at first, and then gets out of the way" {
  set_time_limit(3m)
  tab = open_beach("/?small")
  expect tab.has_text(css(".hint"), "Pass your shadow over the crabs.")
  wait(25s)
  expect not tab.is_visible(css(".hint"))
}

test "the keys still move the view after a button has been pressed" {
  set_time_limit(3m)
  tab = open_beach("/?small")
  tab.click("Claims")
  expect not tab.is_disabled("Zoom out")
  tab.press("0")
  expect tab.is_disabled("Zoom out")
}

// Some buttons disable themselves when they're pressed, and so lose the focus.
test "the keys zoom the view wherever the focus is, and whichever control was used last" {
  set_time_limit(6m)
  tab = open_beach("/?small")
  for _ in 0..tab.count(css("button, summary")) {
    tab.press("tab")
    expect keys_zoom(tab)
  }

  for control in ["Zoom in", "Zoom out", "Show all", "Claims", "Call the tide", css("summary")] {
    tab.press_in(control, "enter")
    wait(250ms)
    expect keys_zoom(tab)
  }
}

fn keys_zoom(tab: BrowserTab) -> Bool {
  tab.press("0")
  shows_all = tab.is_disabled("Zoom out")
  tab.press("+")
  shows_all and not tab.is_disabled("Zoom out")
}

test "the last pattern that the flood leaves is counted in the singular" {
  set_time_limit(6m)
  tab = open_beach("/?small")
  tab.click("Call the tide")
  wait(50s)
  while numbers_in(tab, "summary")[1] > 1 { wait(250ms) }
  expect tab.texts(css("summary"))[0].ends_with(" pellets in 1 pattern")
}

// Calls the first tide, and waits until the second begins to ebb. Returns a twin of the colony.
fn reach_second_ebb(tab: BrowserTab) -> Colony {
  var twin = world.colony_on_arrival(shore.small_beach), frames = 0
  for _ in 0..4 { twin.step(0.25) }
  tab.click("Call the tide")
  twin.call_tide()
  while twin.tide.stage != :ebbing {
    twin.step(0.25)
    frames += 1
  }

  wait(250ms * frames)
  twin
}

test "the top panel counts the uncovered crabs that are moving house, and then those that moved" {
  set_time_limit(12m)
  tab = open_beach("/?small")
  var twin = reach_second_ebb(tab), most_moving = 0
  expect twin.crabs.any(crab => crab.hunger.is_hungry) and not tab.is_visible(css(".moves"))
  for _ in 0..20 {
    wait(3s)
    for _ in 0..12 { twin.step(0.25) }
    moved = twin.crabs.sum(crab => crab.moves)
    moving = twin.crabs.count(crab => {
      crab.hunger.wants_to_move() and shore.height(crab.spoke.burrow) >= twin.tide.level()
    })

    shown = if moving > 0 { [moving] } else { [moved] }
    expect numbers_in(tab, ".moves span") == shown.filter(count => count > 0)
    expect tab.is_visible("Watch one") == (moving > 0)
    most_moving = max(most_moving, moving)
  }

  expect most_moving > 5
  expect tab.is_visible("{twin.crabs.sum(crab => crab.moves)} crabs moved this tide")
}

test "Watch one opens a walker's card without startling it, even if the shadow is on the beach" {
  set_time_limit(12m)
  tab = open_beach("/?small")
  var twin = reach_second_ebb(tab)
  while not twin.crabs.any(crab => crab.activity == :moving) {
    wait(250ms)
    twin.step(0.25)
  }

  // The shadow comes down in the middle of the window, which is where the crab is about to be.
  walker = twin.crabs.first_where(crab => crab.activity == :moving) else panic("nobody walks")
  tab.click("Pause")
  tab.press("shift+down")
  wait(1s)
  tab.press_in("Watch one", "enter")
  tab.press_in(test_tabs.role(:button, "Pause"), "enter")

  var story = List<Text>()
  for _ in 0..8 * 4 {
    wait(250ms)
    doing = tab.texts(css(".portrait p"))[0]
    if not story.has(doing) { story.push(doing) }
    facts = tab.texts(css(".portrait dd"))
    if story.size <= 2 {
      expect (facts[1], facts[2], facts[5]) == ("0", "{walker.frights}", "0")
    }
  }

  expect tab.is_visible("Crab {walker.id + 1}")
  expect story[..2] == ["Moving house", "Digging a new burrow"]
  expect tab.texts(css(".portrait dd"))[4..]
    == ["{walker.hunger.last_meal else 0} pellets, hungry", "1"]
}
