// How crabs go hungry, and move house.
import ./colony {
  Colony, bargain_now, keep_home, send, shoreline, skip_tide_until, street, two_neighbors,
}
import ./crab { Activity }
import ./sand { Sand }
import ./shore { Shore }
import ./tide { Sea }
import ./trials { cove, frighten, middle, rooms_of, run_until, trail_ends, watch_flood }

test "a meal is the pellets of one tide, and hunger lasts from one high tide to the next" (
  seed: u8,
) {
  set_time_limit(2m)
  var colony = Colony(cove, seed)
  for _ in 0..2 {
    var meals = List.filled(colony.crabs.size, 0)
    was_hungry = colony.crabs.map(crab => crab.hunger.is_hungry)
    while colony.tide.stage != :high {
      expect colony.crabs.map(crab => crab.hunger.is_hungry) == was_hungry
      for id, pattern in colony.beach.sand.patterns { meals[id] = max(meals[id], pattern.size) }
      frighten(edit colony, 3)
      colony.step(0.25)
    }

    expect colony.crabs[3].hunger.is_hungry
    for id, crab in colony.crabs {
      expect crab.hunger.last_meal == meals[id]
      expect crab.hunger.is_hungry == (meals.count(meal => meal > meals[id] * 2) * 2 > meals.size)
    }

    while colony.tide.stage == :high { colony.step(0.25) }
  }
}

test "a hungry crab walks to its site, digs for three seconds, and only then lives and sifts there" {
  (site, rooms) = each((middle(500, 460), List<F32>()), (middle(520, 400), List.filled(1, F32(20))))
  var colony = two_neighbors()
  run_until(edit colony, now => now.crabs[0].is_looking())
  frighten(edit colony, 0)
  send(edit colony, 0, site)
  (setting_out, sand) = (colony.crabs[0], colony.beach.sand)
  walk = site - middle(500, 400)
  expect (colony.lane_span(setting_out) - walk).length() < 0.01

  var activities = List<Activity>()
  while colony.crabs[0].moves == 0 {
    expect colony.crabs[0].spoke.burrow == middle(500, 400)
    activities.push(colony.crabs[0].activity)
    frighten(edit colony, 1)  // This keeps the neighbor from sifting.
    colony.step(0.25)
  }

  walking_steps = (walk.length() / 22 * 4).ceil().to_int_clamped()
  expect activities
    == List.filled(walking_steps, Activity.moving) + List.filled(12, Activity.digging)

  crab = colony.crabs[0]
  expect crab.spoke.burrow == site and crab.at() == site and crab.moves == 1
  expect crab.frights == 1 and setting_out.nerves - 0.05 < crab.nerves < setting_out.nerves
  expect rooms_of(colony, 0) == rooms and rooms_of(colony, 1) == rooms
  expect colony.beach.sand == sand and colony.beach.lanes[0].cells.is_empty()

  // It's still hungry, but one move is enough.
  run_until(edit colony, now => now.tide.stage == :flooding)
  expect colony.crabs[0].moves == 1 and colony.beach.sand.patterns[0].size > 200
}

test "a crab that's startled as it digs runs all the way home, and gives up after the third time" {
  var colony = street([middle(500, 400), middle(660, 400)])
  for _ in 0..3 {
    run_until(edit colony, now => now.crabs[0].activity == :digging and now.crabs[0].dug == 2)
    (before, lane) = (rooms_of(colony, 0), colony.beach.lanes[0])
    frighten(edit colony, 0)
    expect colony.homes.sites[0] is none
    while colony.crabs[0].activity == :fleeing {
      expect colony.beach.lanes[0] == lane
      colony.step(0.25)
    }

    expect colony.crabs[0].at() == middle(500, 400) and colony.crabs[0].moves == 0
    expect rooms_of(colony, 0) == before and colony.beach.sand.patterns[0].is_empty()
    expect colony.beach.burrows.size == 2 and colony.beach.burrows.has(lane.cells[0])
  }

  run_until(edit colony, now => now.crabs[0].is_on_trip or now.tide.stage == :flooding)
  expect not colony.crabs[0].is_on_trip and colony.beach.sand.patterns[0].size > 100
}

// The rows of this beach before the 167th are too low for a burrow.
const nook = Shore { columns: 1, rows: 260 }

test "of two crabs that want one gap, the second only sets out once the first has been startled" {
  var colony = street([middle(0, 180), middle(0, 250)], hungry: 2, land: nook)
  frighten(edit colony, 1)
  send(edit colony, 0, middle(0, 215))
  while not (colony.crabs[0].activity == :digging and colony.crabs[0].dug > 2.5) {
    expect not colony.crabs[1].is_on_trip
    colony.step(0.25)
  }

  expect colony.crabs[1].looks > 0
  for _ in 0..60 {
    frighten(edit colony, 0)
    colony.step(0.25)
  }

  expect colony.crabs.map(crab => crab.moves) == [0, 1]
  expect 210 < colony.crabs[1].spoke.burrow.y < 231
}

test "a crab that finds no site gives up after 20 seconds of looking, not counting time in hiding" {
  var colony = street([middle(0, 180), middle(0, 220)], land: nook)
  var looking: F32 = 0
  while colony.crabs[0].hunger.wants_to_move() {
    expect colony.beach.lanes[0].cells.is_empty()
    if colony.crabs[0].is_looking() { looking += 0.25 }
    colony.step(0.25)
    if looking == 10 and colony.crabs[0].frights == 0 { frighten(edit colony, 0) }
  }

  expect looking == 20 and colony.crabs[0].frights == 1
}

test "the flood warns a crab, and washes its pattern, by where it now lives" {
  var colony = street([middle(500, 400), middle(600, 400)], hungry: 2)
  frighten(edit colony, 1)
  send(edit colony, 0, middle(500, 320))
  keep_home(edit colony, 1)
  send(edit colony, 1, middle(600, 480))
  run_until(edit colony, now => now.tide.stage == :flooding)
  expect colony.crabs.map(crab => crab.spoke.burrow) == [middle(500, 320), middle(600, 480)]
  expect colony.beach.sand.patterns.all(pattern => not pattern.is_empty())

  watch_flood(edit colony, (edit now) => {
    now.step(0.25)
    for crab in now.crabs {
      if now.tide.level() + 160 > shore.height(crab.spoke.burrow) + 20 {
        expect crab.activity == :hiding
      }
    }
  })

  expect colony.beach.sand == Sand(shoreline.cell_count(), 2)
}

test "the flood sends a crab home from a walk toward the sea, before the waves can reach it" {
  tall = Shore { columns: 700, rows: 2100 }
  var colony = street([middle(500, 1230)], land: tall)
  site = middle(500, 1150)
  lead = F32(each(170, 220, 270, 320))
  skip_tide_until(edit colony, tide => tide.level() + lead >= shore.height(site))
  send(edit colony, 0, site)
  while colony.tide.stage == :flooding {
    colony.step(0.25)
    crab = colony.crabs[0]
    expect crab.activity == :hiding
      or shore.height(crab.at()) > colony.tide.level() + Sea(colony.tide).swing()
    expect crab.is_bound_for_site() == (colony.homes.sites[0] is not none)
  }

  expect colony.crabs[0].moves == 0 and colony.crabs[0].at() == middle(500, 1230)
}

test "a neighbor finishes its spoke over a new border, and then keeps to it" {
  var colony = street([middle(510, 400), middle(590, 400)])
  while colony.lane_span(colony.crabs[1]).x > -30 {
    frighten(edit colony, 0)
    colony.step(0.25)
  }

  lane = colony.beach.lanes[1]
  send(edit colony, 0, middle(560, 400))
  run_until(edit colony, now => now.crabs[0].moves == 1)
  expect colony.crabs[1].activity == :sifting and rooms_of(colony, 1) == [15]

  run_until(edit colony, now => now.crabs[1].activity == :walking_home)
  expect colony.beach.lanes[1].cells == lane.cells and colony.beach.lanes[1].is_finished()
  expect 590.5 - colony.crabs[1].at().x > rooms_of(colony, 1)[0]
  run_until(edit colony, now => not now.crabs[1].is_out())
  while colony.tide.stage == :low {
    colony.step(0.25)
    expect 590.5 - colony.crabs[1].at().x < rooms_of(colony, 1)[0]
  }
}

test "a bargain doesn't spare a walk, as it would a spoke" {
  var colony = street([middle(500, 400), middle(540, 404)])
  send(edit colony, 0, middle(580, 400))
  expect rooms_of(colony, 1) == [20] and colony.crabs[1].spoke_ahead(0).outward.x < -0.7
  frighten(edit colony, 0)
  bargain_now(edit colony, 1)
  expect rooms_of(colony, 1)[0] > 20
}

test "footprints follow a crab, only a finished move leaves a dimple, and high tide leaves neither" {
  var colony = two_neighbors()
  send(edit colony, 0, middle(440, 400))
  for _ in 0..4 { colony.step(0.25) }
  frighten(edit colony, 0)
  send(edit colony, 0, middle(500, 460))
  for _ in 0..8 { colony.step(0.25) }
  expect trail_ends(colony) == [(478, 400, false), (500, 444, false)]

  run_until(edit colony, now => now.tide.stage == :flooding)
  expect trail_ends(colony) == [(478, 400, false), (500, 460, true)]
  expect colony.trails().all(trail => trail.from == middle(500, 400))
  run_until(edit colony, now => now.tide.stage == :high)
  expect colony.trails().is_empty()
}
