// The three rules of SPEC.md, and those of moving house, as someone who watched the beach through
// whole tides would check them. The watcher knows where crabs and pellets are, and nothing of lanes
// or the sand's indexes.
import random { Rng }
import shading { Vec2, vec2 }
import ./colony { Colony, longest_step }
import ./crab { Crab }
import ./sand { Cell, Pellet, Sand }
import ./shore { Shore }
import ./trials { frighten, frighten_by_chance, inlet }

test "the rules hold through three tides, called or not, whatever the frame rate and the frights" (
  seed: u32,
) {
  set_time_limit(5m)
  var colony = Colony(inlet, seed), rng = random.new(seed)
  var watcher = Watcher(colony)
  for tide in 0..3 {
    watcher.watch_tide(edit colony, (edit now, edit _) => {
      frighten_by_chance(edit now, edit rng)

      // One of the tides comes in its own time, and the others are called at any stage.
      if tide != seed % 3 and rng.chance(0.003) { now.call_tide() }
      uneven_step(edit rng)
    })
  }

  expect watcher.pellets_seen > 100
}

test "the rules hold on the full beach, where the flood is fastest" {
  set_time_limit(5m)
  var colony = Colony(shore.full_beach, 1)
  var watcher = Watcher(colony)
  for floods in 1..=2 {
    watcher.watch_tide(edit colony, (edit now, edit _) => {
      _ = now.take_marks()
      longest_step
    })

    expect watcher.pellets_seen > 500_000 * floods
  }

  expect colony.crabs.sum(crab => crab.moves) > 50
}

// Frights hold the moves up, so that some come after the neighbors have begun, or in the flood.
test "the rules hold when nearly half of the crabs move house at once" (seed: u32) {
  set_time_limit(5m)
  var colony = Colony(Shore { columns: 260, rows: 340 }, seed), rng = random.new(seed)
  var watcher = Watcher(colony)
  starved = colony.crabs.map(crab => crab.id).filter(id => id % 5 >= 3)
  for floods in 1..=3 {
    held_until = starved.map(_ => F32(rng.below(400)))
    watcher.watch_tide(edit colony, (edit now, edit _) => {
      for index, id in starved {
        if now.tide.seconds_since_high() < held_until[index] or floods == 1 {
          frighten(edit now, id)
        }
      }

      frighten_by_chance(edit now, edit rng)
      if floods == 3 and seed % 2 == 0 { now.call_tide() }
      uneven_step(edit rng)
    })
  }

  expect colony.crabs.any(crab => crab.moves > 0)
}

test "the rules hold however often the crabs are brushed, at any stage of the tide" (seed: u32) {
  set_time_limit(5m)
  var colony = Colony(inlet, seed), rng = random.new(seed), brushed = 0
  var watcher = Watcher(colony)
  for _ in 0..2 {
    watcher.watch_tide(edit colony, (edit now, edit witness) => {
      if rng.chance(0.02) {
        id = rng.below(now.crabs.size)
        brushed += now.beach.sand.patterns[id].size
        now.brush(id)
        witness.see_brushed(id, now)
      }

      uneven_step(edit rng)
    })

    expect colony.beach.sand == Sand(inlet.cell_count(), colony.crabs.size)
  }

  expect brushed > 100
}

// Some steps take no time at all, and some as long as a step may.
fn uneven_step(edit rng: Rng) -> F32 { F32(rng.float() * 1.4 - 0.1).clamp(0, 1) * longest_step }

// ## The watcher

// `sifted` has every cell that has been sifted since the last high water, and `movers` every crab
// that has moved since then. `newcomers` has, for each crab, those that settled while it was out.
type Watcher {
  patterns: List<List<Pellet>>,
  burrows: List<Vec2>,
  newcomers: List<List<Int>>,
  burrow_cells: Set<Cell?>,
  movers: Set<Int> = Set(),
  covered: Set<Cell> = Set(),
  sifted: Set<Cell> = Set(),
  grains_in_pellets: Int = 0,
  pellets_seen: Int = 0,
}

fn Watcher.new(colony: Colony) -> Watcher {
  burrows = colony.crabs.map(crab => crab.spoke.burrow)
  Watcher {
    patterns: colony.beach.sand.patterns,
    newcomers: List.filled(burrows.size, List<Int>()),
    burrow_cells: Set.of(burrows.map(burrow => colony.land.cell_at(burrow))),
    burrows,
  }
}

// Steps a colony to its next high tide, and checks it after each step. `prepare_step` may meddle
// with it first, and returns how many seconds the step is to take.
fn Watcher.watch_tide(
  edit self,
  edit colony: Colony,
  prepare_step: fn(edit Colony, edit Watcher) -> F32,
) {
  floods = colony.tide.floods
  while colony.tide.floods == floods {
    seconds = prepare_step(edit colony, edit self)
    colony.step(seconds)
    @look_at(colony)
    for crab in colony.crabs { @check_way_home(crab, colony.land) }
  }

  expect colony.tide.stage == :high
  @see_high_water(colony)
}

fn Watcher.look_at(edit self, colony: Colony) {
  level = colony.tide.level()
  for id, crab in colony.crabs {
    if crab.spoke.burrow != @burrows[id] { @see_moved(crab, colony) }
  }

  for id, pattern in colony.beach.sand.patterns {
    if pattern.size < @patterns[id].size { @see_washed(id, level, colony.land) }
    for pellet in pattern[@patterns[id].size..] { @see_dropped(id, pellet) }

    crab = colony.crabs[id]
    expect pattern.is_empty() or not crab.hunger.wants_to_move()
    if not crab.is_out() { @newcomers[id].clear() }
    if crab.activity != :hiding { @check_footing(crab, colony) }
  }

  expect colony.beach.sand.grains_on_beach + @grains_in_pellets == colony.land.cell_count() * 200
}

fn Watcher.see_moved(edit self, mover: Crab, colony: Colony) {
  (from, to) = (@burrows[mover.id], mover.spoke.burrow)
  expect mover.hunger.is_hungry and not @movers.has(mover.id) and @patterns[mover.id].is_empty()
  expect 20 <= (to - from).length() <= 80 and @is_bare(to, colony.land)
  expect shore.height(to) >= 165 and shore.pool_depth(to) <= -12
  for crab in colony.crabs {
    if crab.id == mover.id { continue }

    gap = (crab.spoke.burrow - to).length()
    expect gap >= 30
    expect colony.territories.neighbors[crab.id].count(neighbor => neighbor.crab == mover.id)
      == Int(gap < 84)
    if crab.is_out() { @newcomers[crab.id].push(mover.id) }
  }

  @burrows[mover.id] = to
  _ = @burrow_cells.swap_remove(colony.land.cell_at(from))
  @burrow_cells.add(colony.land.cell_at(to))
  @movers.add(mover.id)
}

// A crab that's above ground is never in the sea or a pool. It's only in a rival's claim if it's
// moving house, or finishing a spoke that it began before that rival came.
fn Watcher.check_footing(self, crab: Crab, colony: Colony) {
  expect shore.height(crab.at()) > colony.tide.level() and shore.pool_depth(crab.at()) < 0
  if crab.is_on_trip {
    expect crab.hunger.is_hungry and @patterns[crab.id].is_empty()
    return
  }

  for neighbor in colony.territories.neighbors[crab.id] {
    if @newcomers[crab.id].has(neighbor.crab) { continue }
    expect (crab.at() - crab.spoke.burrow).dot(neighbor.toward) < colony.territories.room(neighbor)
  }
}

fn Watcher.see_dropped(edit self, id: Int, pellet: Pellet) {
  expect not @sifted.has(pellet.from) and not @covered.has(pellet.at)
  expect not @burrow_cells.has(pellet.at)
  @patterns[id].push(pellet)
  @sifted.add(pellet.from)
  @covered.add(pellet.at)
  @grains_in_pellets += pellet.grains
  @pellets_seen += 1
}

// The water has to have covered each pellet, and the hollow that it came from.
fn Watcher.see_washed(edit self, id: Int, level: F32, land: Shore) {
  for pellet in replace(edit @patterns[id], []) {
    expect height_of(pellet.at, land) < level and height_of(pellet.from, land) < level
    _ = @covered.swap_remove(pellet.at)
    @grains_in_pellets -= pellet.grains
  }
}

// The cells that these pellets came from stay in `sifted`, so nobody may sift them again.
fn Watcher.see_brushed(edit self, id: Int, colony: Colony) {
  for pellet in replace(edit @patterns[id], []) {
    expect colony.beach.sand.loose[pellet.from] == 200
    _ = @covered.swap_remove(pellet.at)
    @grains_in_pellets -= pellet.grains
  }

  expect colony.beach.sand.patterns == @patterns
}

fn height_of(cell: Cell, land: Shore) -> F32 {
  shore.height(vec2(F32(cell % land.columns), F32(cell / land.columns)) + 0.5)
}

fn Watcher.see_high_water(edit self, colony: Colony) {
  expect @covered.size == 0 and colony.beach.sand.loose.all(grains => grains == 200)
  (@sifted, @movers) = (Set(), Set())
}

fn Watcher.check_way_home(self, crab: Crab, land: Shore) {
  if crab.at() == crab.spoke.burrow { return }

  expect @is_bare(crab.at(), land)
  var behind = crab.spoke.burrow
  for step in 0..=(crab.distance / crab.spoke.stride).round().to_int_clamped() {
    here = crab.spoke.point(crab.spoke.distance_of(step))
    expect @is_bare(here, land)
    expect @is_bare(vec2(here.x, behind.y), land) or @is_bare(vec2(behind.x, here.y), land)
    behind = here
  }
}

fn Watcher.is_bare(self, at: Vec2, land: Shore) -> Bool {
  land.cell_at(at) is some(cell) and not @covered.has(cell)
}
