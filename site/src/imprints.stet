// What the crabs have left on the sand to be seen. A colony keeps this for the picture, and none of
// its rules depends on it.
import shading { Vec2 }
import ./crab { Mark, Trail }
import ./furrows { Furrow }
import ./sand { CrabId }

// All that the picture needs to know of a pellet.
pub data Ball { at: Vec2, grains: F32 }

// `marks` are those that have been made since they were last taken, and `old_trails` those of
// this tide's trips that are over. Each crab's `furrows` are those that haven't been brushed away.
pub type Imprints {
  pub readonly furrows: List<List<Furrow>>,
  pub readonly old_trails: List<Trail> = [],
  marks: List<Mark> = [],
}

pub fn Imprints.new(crab_count: Size) -> Imprints {
  Imprints { furrows: List.filled(crab_count, List<Furrow>()) }
}

pub fn Imprints.add_mark(edit self, maker: CrabId, mark: Mark) {
  furrows.record(edit @furrows[maker], mark)
  @marks.push(mark)
}

pub fn Imprints.add_trail(edit self, trail: Trail) { @old_trails.push(trail) }

pub fn Imprints.take_marks(edit self) -> List<Mark> { replace(edit @marks, []) }

pub fn Imprints.brush(edit self, id: CrabId) { @furrows[id].clear() }

pub spec fn differ_only_in_furrows(before: Imprints, now: Imprints) -> Bool {
  identical(now, Imprints { ..before, furrows: now.furrows })
}

// Holes that crabs have moved out of slump with time, and a flood leaves no trail or furrow.
pub fn Imprints.step(edit self, seconds: F32, has_flooded: Bool) {
  if has_flooded {
    @old_trails.clear()
    for edit own in @furrows { own.clear() }
  }

  for edit trail in @old_trails {
    if trail.has_moved_out { trail.seconds_since_move += seconds }
  }
}
