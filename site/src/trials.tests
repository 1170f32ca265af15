// Helpers for the tests that run a colony with no page.
import random { Rng }
import shading { Vec2, vec2 }
import ./colony { Colony }
import ./sand { CrabId }
import ./shadow { Shadow }
import ./shore { Shore }

// These beaches are quick to run. The inlet is for tests that do more at each step.
pub const cove = Shore { columns: 240, rows: 400 }
pub const inlet = Shore { columns: 160, rows: 320 }

pub fn middle(column: Int, row: Int) -> Vec2 { vec2(F32(column), F32(row)) + 0.5 }

pub fn run_for(edit colony: Colony, seconds: Int) {
  for _ in 0..seconds * 4 { colony.step(0.25) }
}

// ## Shadows

pub fn cast_shadow(edit colony: Colony, at: Vec2, size: F32) {
  colony.startle(Shadow { at, ahead: vec2(0, -1), size })
}

pub fn frighten(edit colony: Colony, id: CrabId) {
  cast_shadow(edit colony, colony.crabs[id].at(), 3)
}

// This shadow covers the whole cove.
pub fn frighten_all(edit colony: Colony) { cast_shadow(edit colony, vec2(120, 300), 900) }

// One time in ten, a shadow falls somewhere on the beach.
pub fn frighten_by_chance(edit colony: Colony, edit rng: Rng) {
  if not rng.chance(0.1) { return }

  at = vec2(F32(rng.below(colony.land.columns)), F32(rng.below(colony.land.rows)))
  cast_shadow(edit colony, at, 30)
}
