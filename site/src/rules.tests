// The three rules of SPEC.md, as someone who watched the beach through whole tides would check
// them. The watcher knows where crabs and pellets are, and nothing of lanes or the sand's indexes.
import random
import shading { Vec2, vec2 }
import ./colony { Colony, longest_step }
import ./controls
import ./crab { Crab }
import ./sand { Cell, Pellet }
import ./shadow { Shadow }
import ./shore { Shore }

const cove = Shore { columns: 160, rows: 320 }

test "the rules hold through three tides, called or not, whatever the frame rate and the frights" (
  seed: u32,
) {
  set_time_limit(5m)
  var colony = Colony(cove, seed), rng = random.new(seed), floods = 0
  var watcher = Watcher(colony)
  while floods < 3 {
    if rng.chance(0.1) {
      at = vec2(F32(rng.below(cove.columns)), F32(rng.below(cove.rows)))
      colony.startle(Shadow { at, ahead: vec2(0, -1), size: 30 })
    }

    // One of the tides comes in its own time, and the others are called at any stage.
    if floods != seed % 3 and rng.chance(0.003) { colony.call_tide() }

    stage = colony.tide.stage
    colony.step(F32(rng.float() * 1.4 - 0.1).clamp(0, 1) * longest_step)
    watcher.look_at(colony)
    for crab in colony.crabs { watcher.check_way_home(crab, cove) }
    if stage == :flooding and colony.tide.stage == :high {
      watcher.see_high_water(colony)
      floods += 1
    }
  }

  expect watcher.pellets_seen > 100
}

test "the rules hold on the full beach, where the flood is fastest" {
  set_time_limit(5m)
  var colony = Colony(controls.full_beach, 1)
  var watcher = Watcher(colony)
  while colony.tide.stage != :high {
    colony.step(longest_step)
    _ = colony.take_marks()
    watcher.look_at(colony)
    for crab in colony.crabs { watcher.check_way_home(crab, colony.land) }
  }

  watcher.see_high_water(colony)
  expect watcher.pellets_seen > 500_000
}

// `sifted` has every cell that has been sifted since the last high water.
type Watcher {
  patterns: List<List<Pellet>>,
  covered: Set<Cell> = Set(),
  sifted: Set<Cell> = Set(),
  grains_in_pellets: Int = 0,
  pellets_seen: Int = 0,
}

fn Watcher.new(colony: Colony) -> Watcher { Watcher { patterns: colony.beach.sand.patterns } }

fn Watcher.look_at(edit self, colony: Colony) {
  level = colony.tide.level()
  for id, pattern in colony.beach.sand.patterns {
    if pattern.size < @patterns[id].size { @see_washed(id, level, colony.land) }
    for pellet in pattern[@patterns[id].size..] { @see_dropped(id, pellet) }

    crab = colony.crabs[id]
    if crab.activity != :hiding { check_footing(crab, colony) }
  }

  expect colony.beach.sand.grains_on_beach + @grains_in_pellets == colony.land.cell_count() * 200
}

// A crab that's above ground is never in the sea, a pool or a rival's claim.
fn check_footing(crab: Crab, colony: Colony) {
  expect shore.height(crab.at()) > colony.tide.level() and shore.pool_depth(crab.at()) < 0
  for neighbor in colony.territories.neighbors[crab.id] {
    expect (crab.at() - crab.spoke.burrow).dot(neighbor.toward) < colony.territories.room(neighbor)
  }
}

fn Watcher.see_dropped(edit self, id: Int, pellet: Pellet) {
  expect not @sifted.has(pellet.from) and not @covered.has(pellet.at)
  @patterns[id].push(pellet)
  @sifted.add(pellet.from)
  @covered.add(pellet.at)
  @grains_in_pellets += pellet.grains
  @pellets_seen += 1
}

// The water has to have covered each pellet, and the hollow that it came from.
fn Watcher.see_washed(edit self, id: Int, level: F32, land: Shore) {
  for pellet in replace(edit @patterns[id], []) {
    expect height_of(pellet.at, land) < level and height_of(pellet.from, land) < level
    _ = @covered.swap_remove(pellet.at)
    @grains_in_pellets -= pellet.grains
  }
}

fn height_of(cell: Cell, land: Shore) -> F32 {
  shore.height(vec2(F32(cell % land.columns), F32(cell / land.columns)) + 0.5)
}

fn Watcher.see_high_water(edit self, colony: Colony) {
  expect @covered.size == 0 and colony.beach.sand.loose.all(grains => grains == 200)
  @sifted = Set()
}

fn Watcher.check_way_home(self, crab: Crab, land: Shore) {
  if crab.at() == crab.spoke.burrow { return }

  expect @is_bare(crab.at(), land)
  var behind = crab.spoke.burrow
  for step in 0..=(crab.distance / crab.spoke.stride).round().to_int_clamped() {
    here = crab.spoke.point(crab.spoke.distance_of(step))
    expect @is_bare(here, land)
    expect @is_bare(vec2(here.x, behind.y), land) or @is_bare(vec2(behind.x, here.y), land)
    behind = here
  }
}

fn Watcher.is_bare(self, at: Vec2, land: Shore) -> Bool {
  land.cell_at(at) is some(cell) and not @covered.has(cell)
}
