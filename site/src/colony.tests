import shading { vec2 }
import ./crab { Activity }
import ./daylight
import ./report { Portrait, Report }
import ./sand { Sand }
import ./trials {
  cast_shadow, cove, frighten, frighten_all, frighten_by_chance, middle, run_for, watch_flood,
}

test "every crab makes a pattern, the tide smooths them all, and they start again" (seed: u8) {
  var colony = Colony(cove, seed)
  for _ in 0..2 {
    run_for(edit colony, 260)
    expect colony.crabs.size > 8 and colony.beach.sand.patterns.all(pattern => pattern.size > 40)

    run_for(edit colony, 100)
    expect colony.beach.sand == Sand(cove.cell_count(), colony.crabs.size)
    expect colony.crabs.all(crab => crab.activity == :hiding)
  }
}

test "no cell is sifted twice between tides, and no pellet lands on another" (seed: u8) {
  var colony = Colony(cove, seed)
  run_for(edit colony, 300)
  marks = colony.take_marks()
  expect marks.size > 2000
  expect Set.of(marks.map(mark => cove.cell_at(mark.to))).size == marks.size
  expect Set.of(marks.map(mark => cove.cell_at(mark.pellet))).size == marks.size
}

test "marks that are retraced from the sand are in the same cells as the first ones" (seed: u8) {
  var colony = Colony(cove, seed)
  run_for(edit colony, 100)
  (first, retraced) = (colony.take_marks(), colony.retrace_marks())
  expect first.size > 100 and cells_of(retraced) == cells_of(first)
}

fn cells_of(marks: [Mark]) -> List<(Int, Int, F32)> {
  marks
    .map(mark => (cell_of(mark.to), cell_of(mark.pellet), mark.grains))
    .sorted_by(cells => cells.0)
}

fn cell_of(at: Vec2) -> Int { cove.cell_at(at) else panic("it's off the beach") }

test "the flood catches no crab out, and washes no pellet that it hasn't reached" (seed: u8) {
  var colony = Colony(cove, seed)
  run_for(edit colony, 270)
  watch_flood(edit colony, (edit now) => {
    now.step(0.25)
    for crab in now.crabs {
      expect crab.activity == :hiding or shore.height(crab.at()) > now.tide.level()
    }
  })
}

// A pellet falls a little beside the end of the longest spoke.
test "the washing depth covers the farthest pellet of a burrow anywhere, at any point in a wave" (
  seed: u32,
) {
  var rng = random.new(seed)
  for _ in 0..1000 {
    burrow = middle(rng.below(shore.full_beach.columns), rng.below(shore.full_beach.rows))
    pellet = burrow + shading.direction(F32(rng.float() * 6.3)) * (territory.longest_reach + 2)
    at_zero = Sea { level: 0, speed: F32(rng.below(50)) }
    sea = Sea { ..at_zero, level: shore.height(burrow) + washing_depth - at_zero.trough() }
    scene = daylight.scene_at(300, F32(rng.float() * 3600.0), 0.2)
    expect sea.water_at(pellet, scene).sea_depth > 0
  }
}

test "borders move, and no crab is ever left on the wrong side of one" (seed: u8) {
  var colony = Colony(cove, seed)
  first_borders = colony.territories
  for _ in 0..200 {
    run_for(edit colony, 1)
    for crab in colony.crabs {
      for neighbor in colony.territories.neighbors[crab.id] {
        expect (crab.at() - crab.spoke.burrow).dot(neighbor.toward)
          < colony.territories.room(neighbor)
      }
    }
  }

  expect colony.territories != first_borders
  expect colony.crabs.sum(crab => crab.bargains) > colony.crabs.size
}

// The mean radius of the patterns, when all the crabs are startled at this interval.
fn pattern_radius(seed: u8, seconds_between_frights: Int?) -> F32 {
  var colony = Colony(cove, seed)
  for second in 0..260 {
    if seconds_between_frights is some(gap) and second % gap == 0 { frighten_all(edit colony) }
    run_for(edit colony, 1)
  }

  expect colony.beach.sand.patterns.all(pattern => pattern.size > 15)
  radii = colony.crabs.map(crab => {
    colony.beach.sand.patterns[crab.id]
        .map(pellet => (cove.middle_of(pellet.at) - crab.spoke.burrow).length())
        .max()
      else 0
  })

  radii.sum() / F32(radii.size)
}

test "crabs that are often startled make tight rosettes, and undisturbed ones broad fans" (
  seed: u8,
) {
  expect pattern_radius(seed, 7) < 16
  expect pattern_radius(seed, none) > 28
}

test "a shadow sends home the crabs that are under it, and only those" {
  var colony = Colony(cove, 1)
  run_for(edit colony, 150)
  at = colony.crabs[3].at()
  for _ in 0..4 {
    cast_shadow(edit colony, at, 3)
    colony.step(0.25)
  }

  expect colony.crabs.filter(crab => crab.activity == :hiding).map(crab => (crab.id, crab.frights))
    == [(3, 1)]
}

test "the crabs under a gull's circle are nervous, and those inside it are left in peace" {
  var colony = Colony(Shore { columns: 480, rows: 500 }, 1)
  run_for(edit colony, 200)
  under = colony.crabs.filter(crab => 185 < (crab.spoke.burrow - vec2(210, 440)).length() < 215)
  inside = colony.crabs.filter(crab => (crab.spoke.burrow - vec2(210, 440)).length() < 90)
  expect under.size > 3 and under.all(crab => crab.nerves > 0.5)
  expect inside.size > 3 and inside.all(crab => crab.frights == 0)
}

test "crabs work nearly as fast on a slow screen as on a quick one" {
  var slow = Colony(cove, 1), quick = Colony(cove, 1)
  run_for(edit slow, 150)
  for _ in 0..150 * 64 { quick.step(1.0 / 64.0) }
  expect 0.85
    < F64(slow.beach.sand.grains_in_pellets) / F64(quick.beach.sand.grains_in_pellets)
    < 1.05
}

test "whatever the frame rate and the frights, no pellet lies between a crab and its burrow" (
  seed: u32,
) {
  set_time_limit(2m)
  var colony = Colony(cove, seed), rng = random.new(seed), pellets = Set<Int?>()
  while colony.tide.stage != :flooding {
    frighten_by_chance(edit colony, edit rng)
    colony.step(F32(rng.float()) * longest_step)
    for mark in colony.take_marks() { pellets.add(cove.cell_at(mark.pellet)) }
    for crab in colony.crabs {
      var behind = crab.spoke.burrow
      for step in 0..=(crab.distance / crab.spoke.stride).round().to_int_clamped() {
        here = crab.spoke.point(crab.spoke.distance_of(step))
        expect not pellets.has(cove.cell_at(here))

        // A diagonal step can't squeeze between two pellets.
        sides = [vec2(here.x, behind.y), vec2(behind.x, here.y)]
        expect not sides.all(side => pellets.has(cove.cell_at(side)))
        behind = here
      }

      expect not pellets.has(cove.cell_at(crab.at()))
    }
  }
}

test "a meal is the pellets of one tide, and hunger lasts from one high tide to the next" (
  seed: u8,
) {
  set_time_limit(2m)
  var colony = Colony(cove, seed)
  for _ in 0..2 {
    var meals = List.filled(colony.crabs.size, 0)
    was_hungry = colony.crabs.map(crab => crab.hunger.is_hungry)
    while colony.tide.stage != :high {
      expect colony.crabs.map(crab => crab.hunger.is_hungry) == was_hungry
      for id, pattern in colony.beach.sand.patterns { meals[id] = max(meals[id], pattern.size) }
      frighten(edit colony, 3)
      colony.step(0.25)
    }

    expect colony.crabs[3].hunger.is_hungry
    for id, crab in colony.crabs {
      expect crab.hunger.last_meal == meals[id]
      expect crab.hunger.is_hungry == (meals.count(meal => meal > meals[id] * 2) * 2 > meals.size)
    }

    while colony.tide.stage == :high { colony.step(0.25) }
  }
}

// ## Moving house

const shoreline = Shore { columns: 700, rows: 600 }

// A colony at low tide, whose crabs are still underground, and whose first few are hungry.
fn street(burrows: [Vec2], hungry: Int = 1, land: Shore = shoreline) -> Colony {
  var colony = Colony.living_in(burrows, land, random.new(1))
  while colony.tide.stage != :low { colony.tide.step(0.25) }
  for id in 0..hungry { colony.crabs[id].digest(100) }
  colony
}

fn two_neighbors() -> Colony { street([middle(500, 400), middle(560, 400)]) }

fn Colony.run_until(edit self, is_over: fn(Colony) -> Bool) {
  for _ in 0..400 * 4 {
    if is_over(self) { return }
    @step(0.25)
  }

  panic("it didn't happen in a whole tide")
}

// Sends a hungry crab to a site of the test's choosing, before it can look for its own.
fn Colony.send(edit self, id: CrabId, site: Vec2) {
  @run_until(colony => colony.crabs[id].is_looking())
  @set_out(id, Outlook(id, @homes, 0).walk_to(site, @beach) else panic("that's no site"))
}

fn Colony.rooms(self, id: CrabId) -> List<F32> {
  @territories.neighbors[id].map(neighbor => @territories.room(neighbor))
}

test "a hungry crab walks to its site, digs for three seconds, and only then lives and sifts there" {
  (site, rooms) = each((middle(500, 460), List<F32>()), (middle(520, 400), List.filled(1, F32(20))))
  var colony = two_neighbors()
  colony.run_until(now => now.crabs[0].is_looking())
  frighten(edit colony, 0)
  colony.send(0, site)
  (setting_out, sand) = (colony.crabs[0], colony.beach.sand)
  walk = site - middle(500, 400)
  expect (colony.lane_span(setting_out) - walk).length() < 0.01

  var activities = List<Activity>()
  while colony.crabs[0].moves == 0 {
    expect colony.crabs[0].spoke.burrow == middle(500, 400)
    activities.push(colony.crabs[0].activity)
    frighten(edit colony, 1)  // This keeps the neighbor from sifting.
    colony.step(0.25)
  }

  walking_steps = (walk.length() / 22 * 4).ceil().to_int_clamped()
  expect activities
    == List.filled(walking_steps, Activity.moving) + List.filled(12, Activity.digging)

  crab = colony.crabs[0]
  expect crab.spoke.burrow == site and crab.at() == site and crab.moves == 1
  expect crab.frights == 1 and setting_out.nerves - 0.05 < crab.nerves < setting_out.nerves
  expect colony.rooms(0) == rooms and colony.rooms(1) == rooms
  expect colony.beach.sand == sand and colony.beach.lanes[0].cells.is_empty()

  // It's still hungry, but one move is enough.
  colony.run_until(now => now.tide.stage == :flooding)
  expect colony.crabs[0].moves == 1 and colony.beach.sand.patterns[0].size > 200
}

test "a crab that's startled as it digs runs all the way home, and gives up after the third time" {
  var colony = street([middle(500, 400), middle(660, 400)])
  for _ in 0..3 {
    colony.run_until(now => now.crabs[0].activity == :digging and now.crabs[0].dug == 2)
    (before, lane) = (colony.rooms(0), colony.beach.lanes[0])
    frighten(edit colony, 0)
    expect colony.homes.sites[0] is none
    while colony.crabs[0].activity == :fleeing {
      expect colony.beach.lanes[0] == lane
      colony.step(0.25)
    }

    expect colony.crabs[0].at() == middle(500, 400) and colony.crabs[0].moves == 0
    expect colony.rooms(0) == before and colony.beach.sand.patterns[0].is_empty()
    expect colony.beach.burrows.size == 2 and colony.beach.burrows.has(lane.cells[0])
  }

  colony.run_until(now => now.crabs[0].is_on_trip or now.tide.stage == :flooding)
  expect not colony.crabs[0].is_on_trip and colony.beach.sand.patterns[0].size > 100
}

// The rows of this beach before the 167th are too low for a burrow.
const nook = Shore { columns: 1, rows: 260 }

test "of two crabs that want one gap, the second only sets out once the first has been startled" {
  var colony = street([middle(0, 180), middle(0, 250)], hungry: 2, land: nook)
  colony.crabs[1].startle()
  colony.send(0, middle(0, 215))
  while not (colony.crabs[0].activity == :digging and colony.crabs[0].dug > 2.5) {
    expect not colony.crabs[1].is_on_trip
    colony.step(0.25)
  }

  expect colony.crabs[1].looks > 0
  for _ in 0..60 {
    frighten(edit colony, 0)
    colony.step(0.25)
  }

  expect colony.crabs.map(crab => crab.moves) == [0, 1]
  expect 210 < colony.crabs[1].spoke.burrow.y < 231
}

test "a crab that finds no site gives up after 20 seconds of looking, not counting time in hiding" {
  var colony = street([middle(0, 180), middle(0, 220)], land: nook)
  var looking: F32 = 0
  while colony.crabs[0].hunger.wants_to_move() {
    expect colony.beach.lanes[0].cells.is_empty()
    if colony.crabs[0].is_looking() { looking += 0.25 }
    colony.step(0.25)
    if looking == 10 and colony.crabs[0].frights == 0 { frighten(edit colony, 0) }
  }

  expect looking == 20 and colony.crabs[0].frights == 1
}

test "the flood warns a crab, and washes its pattern, by where it now lives" {
  var colony = street([middle(500, 400), middle(600, 400)], hungry: 2)
  colony.crabs[1].startle()
  colony.send(0, middle(500, 320))
  colony.crabs[1].sit_out_tide()
  colony.send(1, middle(600, 480))
  colony.run_until(now => now.tide.stage == :flooding)
  expect colony.crabs.map(crab => crab.spoke.burrow) == [middle(500, 320), middle(600, 480)]
  expect colony.beach.sand.patterns.all(pattern => not pattern.is_empty())

  watch_flood(edit colony, (edit now) => {
    now.step(0.25)
    for crab in now.crabs {
      if now.tide.level() + 160 > shore.height(crab.spoke.burrow) + 20 {
        expect crab.activity == :hiding
      }
    }
  })

  expect colony.beach.sand == Sand(shoreline.cell_count(), 2)
}

test "the flood sends a crab home from a walk toward the sea, before the waves can reach it" {
  tall = Shore { columns: 700, rows: 2100 }
  var colony = street([middle(500, 1230)], land: tall)
  site = middle(500, 1150)
  lead = F32(each(170, 220, 270, 320))
  while colony.tide.level() + lead < shore.height(site) { colony.tide.step(0.25) }
  colony.send(0, site)
  while colony.tide.stage == :flooding {
    colony.step(0.25)
    crab = colony.crabs[0]
    expect crab.activity == :hiding
      or shore.height(crab.at()) > colony.tide.level() + Sea(colony.tide).swing()
    expect crab.is_bound_for_site() == (colony.homes.sites[0] is not none)
  }

  expect colony.crabs[0].moves == 0 and colony.crabs[0].at() == middle(500, 1230)
}

test "a neighbor finishes its spoke over a new border, and then keeps to it" {
  var colony = street([middle(510, 400), middle(590, 400)])
  while colony.lane_span(colony.crabs[1]).x > -30 {
    frighten(edit colony, 0)
    colony.step(0.25)
  }

  lane = colony.beach.lanes[1]
  colony.send(0, middle(560, 400))
  colony.run_until(now => now.crabs[0].moves == 1)
  expect colony.crabs[1].activity == :sifting and colony.rooms(1) == [15]

  colony.run_until(now => now.crabs[1].activity == :walking_home)
  expect colony.beach.lanes[1].cells == lane.cells and colony.beach.lanes[1].is_finished()
  expect 590.5 - colony.crabs[1].at().x > colony.rooms(1)[0]
  colony.run_until(now => not now.crabs[1].is_out())
  while colony.tide.stage == :low {
    colony.step(0.25)
    expect 590.5 - colony.crabs[1].at().x < colony.rooms(1)[0]
  }
}

test "a bargain doesn't spare a walk, as it would a spoke" {
  var colony = street([middle(500, 400), middle(540, 404)])
  colony.send(0, middle(580, 400))
  expect colony.rooms(1) == [20] and colony.crabs[1].spoke_ahead(0).outward.x < -0.7
  colony.crabs[0].startle()
  colony.ask_for_room(1)
  expect colony.rooms(1)[0] > 20
}

test "footprints follow a crab, only a finished move leaves a dimple, and high tide leaves neither" {
  var colony = two_neighbors()
  colony.send(0, middle(440, 400))
  for _ in 0..4 { colony.step(0.25) }
  frighten(edit colony, 0)
  colony.send(0, middle(500, 460))
  for _ in 0..8 { colony.step(0.25) }
  expect colony.trail_ends() == [(478, 400, false), (500, 444, false)]

  colony.run_until(now => now.tide.stage == :flooding)
  expect colony.trail_ends() == [(478, 400, false), (500, 460, true)]
  expect colony.trails().all(trail => trail.from == middle(500, 400))
  colony.run_until(now => now.tide.stage == :high)
  expect colony.trails().is_empty()
}

fn Colony.trail_ends(self) -> List<(Int, Int, Bool)> {
  @trails().map(trail => (trail.to.x.to_int_clamped(), trail.to.y.to_int_clamped(), trail.is_empty))
}

// ## Brushing

test "brushing pellets of 60, 100 and 140 grains puts 300 back on the small beach" {
  var colony = street([middle(500, 400), middle(660, 400)], hungry: 0, land: shore.small_beach)
  colony.run_until(now => now.crabs[0].hunger.meal == 3)

  // The three that it rolled make way for three of these sizes.
  colony.beach.wash(0)
  for at, grains in [60, 100, 140] { expect colony.beach.sift(0, at, grains) }

  before = Report(colony)
  expect Portrait(colony, 0).can_brush
  colony.brush(0)
  (after, card) = (Report(colony), Portrait(colony, 0))
  expect (after.pellets, after.patterns) == (before.pellets - 3, before.patterns - 1)
  expect after.grains_in_pellets == before.grains_in_pellets - 300
  expect after.grains_on_beach == before.grains_on_beach + 300
  expect after.grains_in_pellets + after.grains_on_beach == 115_200_000
  expect card.pellets == 3 and not card.can_brush
}

test "a crab that's brushed with five cells to go rolls those five, and a second brush takes them" {
  var colony = street([middle(500, 400), middle(660, 400)], hungry: 0)
  colony.run_until(now => now.crabs[0].hunger.meal > 0 and now.beach.lanes[0].left_to_sift() == 5)
  (crab, lane) = (colony.crabs[0], colony.beach.lanes[0])
  colony.brush(0)
  expect colony.crabs[0] == crab and colony.beach.sand.patterns[0].is_empty()

  colony.run_until(now => now.crabs[0].activity != :sifting)
  expect colony.crabs[0].activity == :walking_home and colony.crabs[0].frights == crab.frights
  expect colony.beach.sand.patterns[0].map(pellet => pellet.from) == lane.cells[lane.next..]

  before = colony.beach.sand.patterns.sum(pattern => pattern.size)
  colony.brush(0)
  expect colony.beach.sand.patterns.sum(pattern => pattern.size) == before - 5
  expect colony.crabs[0].hunger.meal == crab.hunger.meal + 5
}

test "300 pellets that are brushed away before the flood are still a meal, where the median is 458" {
  var colony = street([middle(500, 400), middle(600, 400), middle(550, 500)], hungry: 0)
  while colony.tide.stage != :high {
    for id, meal in [300, 458, 460] {
      if colony.crabs[id].hunger.meal == meal { colony.crabs[id].sit_out_tide() }
    }

    if colony.tide.stage == :flooding and colony.tide.progress() > 0.1 {
      colony.brush(0)
      expect Portrait(colony, 0).pellets == 300
    }

    colony.step(0.25)
  }

  expect colony.crabs.map(crab => crab.hunger.last_meal else 0) == [300, 458, 460]
  expect (Portrait(colony, 0).pellets, Portrait(colony, 0).last_meal) == (0, "300 pellets")
  expect not colony.crabs[0].hunger.is_hungry
}

test "brushing a crab that has moved leaves its new hole, its trail and its borders" {
  var colony = two_neighbors()
  colony.send(0, middle(520, 400))
  colony.run_until(now => now.crabs[0].hunger.meal == 10)
  rooms = colony.rooms(0)
  colony.brush(0)
  expect colony.beach.sand.patterns[0].is_empty() and colony.rooms(0) == rooms
  expect colony.trail_ends() == [(520, 400, true)] and colony.crabs[0].moves == 1
  expect colony.beach.burrows.has(400 * shoreline.columns + 520)
}
