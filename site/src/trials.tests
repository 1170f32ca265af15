// Helpers for the tests that run a colony with no page.
import random { Rng }
import shading { Vec2, vec2 }
import ./colony { Colony }
import ./daylight
import ./report { Report }
import ./sand { CrabId }
import ./shadow { Shadow }
import ./shore { Shore }
import ./tide { Sea }
import ./water { Water }

// These beaches are quick to run. The inlet is for tests that do more at each step.
pub const cove = Shore { columns: 240, rows: 400 }
pub const inlet = Shore { columns: 160, rows: 320 }

pub fn middle(column: Int, row: Int) -> Vec2 { vec2(F32(column), F32(row)) + 0.5 }

pub fn run_for(edit colony: Colony, seconds: Int) {
  for _ in 0..seconds * 4 { colony.step(0.25) }
}

pub fn run_until(edit colony: Colony, is_over: fn(Colony) -> Bool) {
  for _ in 0..400 * 4 {
    if is_over(colony) { return }
    colony.step(0.25)
  }

  panic("it didn't happen in a whole tide")
}

// How much room a crab has toward each of its neighbors.
pub fn rooms_of(colony: Colony, id: CrabId) -> List<F32> {
  colony.territories.neighbors[id].map(neighbor => colony.territories.room(neighbor))
}

// The column and the row where each trail ends, and whether its crab moved there.
pub fn trail_ends(colony: Colony) -> List<(Int, Int, Bool)> {
  colony.trails().map(trail => {
    (trail.to.x.to_int_clamped(), trail.to.y.to_int_clamped(), trail.has_moved_out)
  })
}

// ## Shadows

pub fn cast_shadow(edit colony: Colony, at: Vec2, size: F32) {
  colony.startle(Shadow { at, ahead: vec2(0, -1), size })
}

pub fn frighten(edit colony: Colony, id: CrabId) {
  cast_shadow(edit colony, colony.crabs[id].at(), 3)
}

// This shadow covers the whole cove.
pub fn frighten_all(edit colony: Colony) { cast_shadow(edit colony, vec2(120, 300), 900) }

// One time in ten, a shadow falls somewhere on the beach.
pub fn frighten_by_chance(edit colony: Colony, edit rng: Rng) {
  if not rng.chance(0.1) { return }

  at = vec2(F32(rng.below(colony.land.columns)), F32(rng.below(colony.land.rows)))
  cast_shadow(edit colony, at, 30)
}

// ## The flood

// The shaders work out the water with this same function.
pub fn are_under_sea(places: [Vec2], colony: Colony) -> Bool {
  scene = daylight.scene_at(colony.tide.seconds_since_high(), colony.time(), 0.2)
  sea = Sea(colony.tide)
  places.all(at => Water(sea, at, scene).sea_depth > 0)
}

// Runs a colony to its next high tide, by calling `step`. Each pattern that leaves the counts must
// be wholly under the sea that's drawn, hollows and all, and below the tide's level. No wave may
// draw back from its highest pellet afterward.
pub fn watch_flood(edit colony: Colony, step: fn(edit Colony)) {
  while colony.tide.stage != :flooding { step(edit colony) }

  var last_seen = copy colony.beach.sand.patterns, tops = List<Vec2>()
  while colony.tide.stage == :flooding {
    step(edit colony)
    for id, pattern in colony.beach.sand.patterns {
      if pattern.size > last_seen[id].size { last_seen[id] = pattern }
      if pattern.size == last_seen[id].size { continue }

      places = replace(edit last_seen[id], [])
        .flat_map(pellet => [pellet.at, pellet.from])
        .map(cell => colony.land.middle_of(cell))
      expect are_under_sea(places, colony)
      expect places.all(at => shore.height(at) < colony.tide.level())
      tops.push(places.max_by(shore.height) else panic("the pattern had pellets"))
    }

    expect are_under_sea(tops, colony)
  }

  report = Report(colony)
  expect (report.pellets, report.patterns) == (0, 0) and tops.size > 0
}
