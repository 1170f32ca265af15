import shading { Vec2, black, vec2 }
import test_tabs { TestColor, css, role, wait }
import extra/gestures { Motion }
import ./daylight
import ./ground { Surface }
import ./page { Card, card, pause_by_key }
import ./pool_life
import ./visit { Visit, happens_within }

with test_tabs

// These are in the opening view.
const bare_sand = vec2(490, 180)
const open_sea = vec2(660, 116)
const pool = vec2(660, 330)

test "pellets are drawn where the crabs dropped them, before and after zooming in" {
  set_time_limit(12m)
  var visit = Visit()
  expect not visit.has_pellet_at(bare_sand)
  for _ in 0..2 {
    expect visit.sample_pellets().count(at => visit.has_pellet_at(at)) >= 10
    visit.tab.click("Zoom in")
    visit.sight.zoom_by(2.0)
    visit.skip_ahead(1s)
  }
}

test "a crab has a blue back, and leaves a dark burrow behind it" {
  set_time_limit(12m)
  var visit = Visit()

  // How many are at work at any one moment is down to chance.
  for _ in 0..10 {
    if visit.crabs_at_work().size <= 5 { visit.play(4) }
  }

  crabs = visit.crabs_at_work()
  expect crabs.size > 5
  for crab in crabs[..5] {
    expect visit.has_crab_at(crab.at())
    expect visit.color_at(crab.spoke.burrow).r < 70
  }
}

test "the sea and the pools are blue-green, and there's white foam where the sea meets the sand" {
  set_time_limit(12m)
  visit = Visit()
  (sea, still, sand) = (visit.color_at(open_sea), visit.color_at(pool), visit.color_at(bare_sand))
  expect sea.g > sea.r + 15 and still.g > still.r + 15 and sand.r > sand.g + 15
  expect List.filled_by(20, k => vec2(500, 130 + F32(k) * 2)).any(at => visit.color_at(at).b > 220)
}

test "the pointer casts a shadow that sends a crab home, and it comes out if the shadow holds still" {
  set_time_limit(12m)
  visit = Visit()
  crab = visit.crabs_at_work()[0]
  sunlit = visit.color_at(bare_sand)
  visit.point_at(crab.at())
  visit.skip_ahead(1250ms)
  expect not visit.has_crab_between(crab.spoke.burrow, crab.spoke.point(crab.distance + 6))
  expect happens_within(16, () => visit.has_crab_at(crab.spoke.burrow))

  visit.point_at(bare_sand)
  visit.skip_ahead(500ms)
  expect visit.color_at(bare_sand).r < sunlit.r - 40
}

test "a gull's shadow darkens the sand as it passes" {
  set_time_limit(12m)
  var visit = Visit()
  var later = copy visit.twin, frames = 0
  while not visit.shows(later.gull_shadows()[0].at - vec2(30, 0)) {
    later.step(0.25)
    frames += 1
  }

  at = later.gull_shadows()[0].at
  sunlit = visit.color_at(at)
  visit.play(frames)
  expect visit.color_at(at).r < sunlit.r - 25
}

test "the tide covers the beach, and leaves it smooth" {
  set_time_limit(12m)
  var visit = Visit()
  visit.tab.click("Call the tide")
  visit.twin.call_tide()
  visit.tab.click("Hurry")
  visit.play(52, steps_per_frame: 5)
  expect visit.tab.is_visible("The tide is coming in.") and visit.tab.is_disabled("Call the tide")
  expect visit.sample_pellets().all(at => visit.color_at(at).b > visit.color_at(at).r)

  visit.play(20, steps_per_frame: 5)
  expect visit.tab.is_visible("It's high tide, and the sand is smooth.")
  expect visit.tab.is_visible("0 pellets in 0 patterns")
  expect visit.color_at(bare_sand).g < 90                                          // It is night.
  expect patch_of(vec2(400, 140), 12, 15.3).any(at => visit.color_at(at).g > 100)  // Plankton glow.

  _ = visit.twin.take_marks()
  visit.play(34, steps_per_frame: 5)
  expect visit.tab.is_visible("The tide is going out.")

  // Pellets are only stamped while the tab draws, so the new ones come from two frames that it did.
  unseen_marks = visit.twin.take_marks()
  visit.play(2, steps_per_frame: 5)
  seen_marks = visit.twin.take_marks()
  visit.play(6, steps_per_frame: 5)
  new_pellets = seen_marks
    .filter(mark => mark.grains > 110)
    .map(mark => mark.pellet)
    .filter(at => visit.shows_uncovered(at))
  expect new_pellets.size >= 4 and new_pellets[..4].all(at => visit.has_pellet_at(at))

  new_marks = unseen_marks + seen_marks + visit.twin.take_marks()
  old_places =
    visit.sample_pellets().filter(at => new_marks.all(mark => (mark.to - at).length() > 6))
  expect old_places.size >= 4 and not old_places.any(at => visit.has_pellet_at(at))
}

test "the pool has a red starfish, a pale shell and a yellow minnow" {
  set_time_limit(12m)
  var visit = Visit()
  visit.tab.press("down")
  visit.sight.steer(Motion { x: 0.0, y: 0.0, dy: -50.0 })
  visit.play(4)
  (starfish, shell) = (visit.color_at(vec2(685, 304)), visit.color_at(vec2(682, 351)))
  expect starfish.r > starfish.g + 30 and shell.r > 190

  // Ripples shift a minnow's image by about its own width, so this looks all round where it is.
  scene = daylight.scene_at(150, visit.twin.time(), 0.1)
  nothing = Surface { color: black, sunniness: 1 }
  minnow = patch_of(vec2(630, 312), 40, 0.5)
      .first_where(at => pool_life.over(nothing, at, scene).color.r > 0.9)
    else panic("there's no minnow")
  expect patch_of(minnow - 2, 7, 0.7)
    .map(at => visit.color_at(at))
    .any(color => color.r > color.b + 30)
}

fn patch_of(corner: Vec2, side: Int, spacing: F32) -> List<Vec2> {
  List.filled_by(side * side, k => corner + vec2(F32(k % side), F32(k / side)) * spacing)
}

test "the claims show a crab's lane in green, and a blue outline at its border" {
  set_time_limit(12m)
  visit = Visit()
  visit.tab.click("Pause")
  visit.tab.click("Claims")
  visit.skip_ahead(250ms)
  crab = visit.crabs_at_work().filter(crab => crab.nerves == 0 and crab.waving == 0)[0]
  lane = visit.color_at(crab.spoke.point(4.5))
  expect lane.g > lane.r + 60 and lane.g > lane.b + 60

  (room, _) = visit.twin.territories.limit(crab.id, crab.facing(), crab.reach())
  expect List
    .filled_by(14, k => crab.spoke.burrow + crab.facing() * (room - 3 + F32(k) * 0.4))
    .map(at => visit.color_at(at))
    .any(color => color.b > color.r + 60)
}

test "tapping a crab brings it close, and tells its story" {
  set_time_limit(12m)
  var visit = Visit()
  visit.tab.click("Pause")
  crab = visit.crabs_at_work().filter(crab => crab.frights == 0 and crab.bargains > 1)[0]
  visit.tap_crab(crab)
  pellets = visit.twin.beach.sand.patterns[crab.id].size
  expect visit.has_crab_at(crab.at()) and visit.tab.is_visible("Crab {crab.id + 1}")
  expect visit.tab.is_visible("Sifting sand into pellets")
  expect card(visit.tab) == Card {
    mood: "Bold",
    pellets,
    frights: 0,
    bargains: crab.bargains,
    last_meal: "None yet",
    moves: 0,
  }

  visit.tab.click("Pause")
  visit.point_at(crab.at())
  visit.skip_ahead(1s)
  expect visit.tab.is_visible("Hiding in its burrow") and visit.tab.is_visible("Wary")
  visit.tab.click("Stop watching")
  visit.skip_ahead(250ms)
  expect not visit.tab.is_visible("Crab {crab.id + 1}")
}

test "one finger moves the shadow and leaves the view, and a mouse drags the view" {
  set_time_limit(12m)
  visit = Visit()
  burrow = visit.crabs_at_work()[0].spoke.burrow
  visit.tab.click("Pause")
  sunlit = visit.color_at(bare_sand)
  (x, y) = visit.pixel_of(bare_sand)
  visit.tab.finger_down(css("canvas"), x + 200.0, y)
  visit.tab.finger_move(css("canvas"), x, y)
  visit.skip_ahead(500ms)
  expect visit.color_at(bare_sand).r < sunlit.r - 40
  visit.tab.finger_up()
  visit.skip_ahead(500ms)
  expect visit.color_at(bare_sand) == sunlit and visit.color_at(burrow).r < 70

  visit.point_at(bare_sand)
  visit.tab.pointer_down()
  visit.point_at(bare_sand + vec2(10, -10))
  visit.tab.pointer_up()
  visit.skip_ahead(1s)
  expect visit.color_at(burrow + vec2(10, -10)).r < 70
}

// The colors at a dozen pellets' places, just after the flood has passed over the last of them.
fn colors_under_the_flood(has_pellets: Bool) -> List<TestColor> {
  visit = Visit(has_pellets: has_pellets)
  places = visit.sample_pellets()
  expect places.any(at => visit.has_pellet_at(at)) == has_pellets
  visit.tab.click("Call the tide")
  visit.tab.click("Hurry")
  visit.skip_ahead(7500ms)
  colors = places.map(at => visit.color_at(at))
  visit.tab.close()
  colors
}

test "the waves melt the pellets as they pass, until it's as if there had been none" {
  set_time_limit(12m)
  expect colors_under_the_flood(true) == colors_under_the_flood(false)
}

test "from close up, a crab has its claws toward the fresh sand, and a dark scrape behind it" {
  set_time_limit(12m)
  var visit = Visit()
  visit.tab.click("Pause")
  crab = visit.crabs_at_work().filter(crab => crab.distance > 18 and crab.waving == 0)[0]
  visit.tap_crab(crab)
  visit.tab.hover("Pause")
  visit.tab.press("escape")
  visit.skip_ahead(500ms)

  claw = visit.color_at(
    crab.at() + (crab.facing() * 1.27 + crab.spoke.outward * 0.8) * (crab.size * 1.9)
  )
  expect claw.r > 230 and claw.b < 130

  scraped = crab.spoke.point(crab.distance - 7)
  expect visit.color_at(scraped).r < visit.color_at(scraped + crab.facing() * 2).r - 12
}

test "someone with only a keyboard can watch a crab, and send it home with their shadow" {
  set_time_limit(12m)
  visit = Visit()
  visit.tab.press("w")
  visit.skip_ahead(1s)
  expect visit.tab.is_visible(css(".portrait")) and card(visit.tab).frights == 0

  // The crab may be anywhere along its spoke, so the shadow goes all round its burrow.
  visit.tab.set_gpu_drawing(false)
  for key in ["left", "up", "right", "right", "down", "down", "left", "left", "up"] {
    for _ in 0..3 {
      visit.tab.press("shift+{key}")
      wait(250ms)
    }
  }

  expect card(visit.tab).frights != 0
}

test "the keys take the shadow wherever a pointer could, and choose the crab that's there" {
  set_time_limit(12m)
  visit = Visit()
  visit.tab.click("Pause")
  toward_corner = each(vec2(-1, 1), vec2(1, -1))
  crab = visit.twin.crabs
      .filter(crab => visit.shows(crab.spoke.burrow))
      .max_by(crab => crab.spoke.burrow.dot(toward_corner))
    else panic("there's no crab in view")

  beside = crab.spoke.burrow + (visit.sight.place_under(vec2(400, 250)) - crab.spoke.burrow) * 0.03
  sunlit = visit.color_at(beside)
  visit.steer_to(crab.spoke.burrow)
  visit.skip_ahead(750ms)
  expect visit.color_at(beside).r < sunlit.r - 25

  visit.tab.press("escape")
  visit.skip_ahead(500ms)
  expect visit.color_at(beside) == sunlit

  visit.steer_to(crab.spoke.burrow)
  visit.tab.press("w")
  visit.skip_ahead(250ms)
  expect visit.tab.is_visible("Crab {crab.id + 1}")
}

// A hidden tab gets no frames, so the GPU can go and come back between one frame and the next.
test "the picture and the crabs carry on after the GPU is lost, whether or not the tab is showing" {
  set_time_limit(12m)
  var visit = Visit()
  visit.play(20)
  visit.tab.click("Pause")
  is_hidden = each(false, true)
  if is_hidden { visit.tab.hide() }
  visit.tab.lose_gpu(missing_for: 1s)
  wait(2500ms)
  if is_hidden { visit.tab.show() }
  visit.skip_ahead(500ms)

  // These are from after the viewer came, so a beach that started again wouldn't have them.
  newer_pellets = visit.twin.take_marks()
    .filter(mark => mark.grains > 120 and visit.shows_uncovered(mark.pellet))
    .map(mark => mark.pellet)[..12]
  for pellets in [visit.sample_pellets(), newer_pellets] {
    expect pellets.count(at => visit.has_pellet_at(at.map(shading.floor) + 0.5)) >= 10
  }

  expect not visit.has_pellet_at(bare_sand)
  visit.tab.click(role(:button, "Pause"))
  visit.play(8)
  expect visit.crabs_at_work()[..3].all(crab => visit.has_crab_at(crab.at()))
}

test "a shadow that sweeps quickly over a crab frightens it, even on a slow screen" {
  set_time_limit(12m)
  var visit = Visit()
  visit.tab.click("Pause")
  crab = visit.crabs_at_work().filter(crab => crab.frights == 0)[0]
  visit.tap_crab(crab)
  visit.tab.set_gpu_drawing(false)

  // Otherwise the sweep would end on the card.
  visit.tab.press("up")
  visit.sight.steer(Motion { x: 0.0, y: 0.0, dy: 50.0 })
  visit.tab.set_frame_rate(10)
  visit.point_at(crab.at() - vec2(16, 8))
  wait(1s)
  pause_by_key(visit.tab)
  wait(200ms)
  expect card(visit.tab).frights == 0

  visit.point_at(crab.at() + vec2(30, 15))
  wait(1s)
  expect card(visit.tab).frights == 1
}

test "a move shows as a lane, a crab that digs, a new hole, and footprints back to a dimple" {
  set_time_limit(12m)
  var visit = Visit(has_pellets: false)
  visit.reach_high_tide()

  // This one will move at its first try, farther than any spoke reaches, and all of it in view.
  var later = copy visit.twin
  for _ in 0..60 * 4 { later.step(0.25) }
  trail = later.trails().first_where(trail => {
    walk = trail.to - trail.from
    trail.has_moved_out
      and walk.length() > 55
      and walk.y.abs() < 45
      and trail.from.x > 100
      and later.trails().count(other => (other.from - trail.from).length() < 20) == 1
  }) else panic("nobody makes such a move")

  mover = visit.twin.crab_near(trail.from) else panic("nobody lives there")

  visit.tab.click("Pause")
  visit.tab.click("Show all")
  visit.sight.zoom_by(0.0)
  visit.tap_crab(mover)
  visit.tab.hover("Pause")
  visit.tab.press("escape")
  visit.tab.click("Claims")
  visit.tab.click("Pause")
  visit.play_until(twin => twin.crabs[mover.id].activity == :moving)
  lane = visit.color_at(trail.from.mix(trail.to, 0.95))
  expect lane.g > lane.r + 60 and visit.color_at(trail.from.mix(trail.to, -0.1)).g < lane.g

  visit.tab.click("Claims")
  visit.play_until(twin => twin.crabs[mover.id].dug == 2.5)
  ahead = (trail.to - trail.from).normalize_or_zero()
  expect visit.color_at(trail.from).r < 70 and visit.color_at(trail.to).r < 70
  expect visit.has_crab_at(trail.to - ahead * (3.4 * mover.size))

  visit.play_until(twin => twin.crabs[mover.id].moves == 1 and twin.crabs[mover.id].distance > 9)
  dimple = visit.color_at(trail.from)
  expect visit.color_at(trail.to).r < 70
    and 70 < dimple.r < visit.color_at(trail.from - ahead * 5).r - 10

  // One pace has a footprint on each side of the walk, and none farther out.
  for side in [ahead.perpendicular() * mover.size, ahead.perpendicular() * -mover.size] {
    pace = List.filled_by(6, k => trail.from + ahead * (20 + F32(k) * 0.4))
    darkest = pace.map(at => visit.color_at(at + side * 1.3).r).min() else 255
    expect pace.all(at => visit.color_at(at + side * 3).r > darkest + 10)
  }
}

// The first walker lives in the beach's corner, and the other would walk out of the window.
test "on a phone, a crab is in sight for all of its walk and its digging, and then so is its burrow" {
  set_time_limit(48m)
  var visit = Visit(has_pellets: false, width: 375, height: 667)
  visit.reach_high_tide()
  is_first = each(true, false)
  visit.play_until(twin => {
    twin.mover_to_watch() is some(crab)
      and crab.activity == :moving
      and (is_first or twin.lane_span(crab).x < -50)
  })

  mover = visit.twin.mover_to_watch() else panic("nobody's moving")
  expect not is_first or mover.at().y > 560
  visit.tab.click("Pause")
  visit.tab.click("Watch one")
  visit.sight.watch(mover.id, mover.at())
  visit.skip_ahead(1500ms)
  expect visit.tab.is_visible("Crab {mover.id + 1}") and visit.follows_in_the_clear(mover)

  visit.tab.click("Pause")
  while visit.twin.crabs[mover.id].moves == 0 {
    visit.play(1)
    crab = visit.twin.crabs[mover.id]
    expect visit.follows_in_the_clear(crab)

    // A crab stands back from the hole that it's digging.
    stands_back: F32 = if crab.activity == :digging { 4 } else { 0 }
    expect visit.has_crab_between(crab.at() - crab.spoke.outward * stands_back, crab.at())
  }

  expect card(visit.tab).frights == mover.frights
  visit.play_until(twin => twin.crabs[mover.id].distance > 7)
  settled = visit.twin.crabs[mover.id]
  expect visit.follows_in_the_clear(settled) and visit.color_at(settled.spoke.burrow).r < 70
}
