// A straight line out from a burrow, and the search along it for sand that's worth sifting.
import shading { Vec2, direction, vec2 }
import ./beach { Beach, Lane }
import ./sand { Cell }
import ./shore { Shore }

// A crab leaves the sand within this many cells of its burrow alone.
pub const doorstep: F32 = 4

// A crab stays this far from the edge of a pool.
pub const pool_clearance: F32 = 3

// `stride` is the length of a step. Each moves by a whole row or a whole column, so that no two
// steps land on the same cell.
pub data Spoke { burrow: Vec2, outward: Vec2, stride: F32 } where 0 < stride < 2

pub fn Spoke.new(burrow: Vec2, angle: F32) -> Spoke {
  outward = direction(angle)
  Spoke { burrow, outward, stride: 1 / outward.max_abs_component() }
}

// The spoke from the middle of one cell to the middle of another, which one of its steps lands on.
pub fn Spoke.toward(burrow: Vec2, site: Vec2) -> Spoke {
  outward = (site - burrow).normalize_or_zero()
  Spoke { burrow, outward, stride: 1 / outward.max_abs_component() }
}

pub fn Spoke.point(self, distance: F32) -> Vec2 { @burrow + @outward * distance }

pub fn Spoke.distance_of(self, step: Int) -> F32 { F32(step) * @stride }

pub proof fn steps_lead_outward(spoke: Spoke, nearer: Size, farther: Size) {
  require nearer <= farther

  claim 0 <= spoke.distance_of(nearer) <= spoke.distance_of(farther)
}

// Whether these are the cells under the spoke's steps, starting with its burrow's.
pub spec fn Spoke.runs_over(self, cells: [Cell], land: Shore) -> Bool {
  every step, cell in cells { land.cell_at(@point(@distance_of(step))) == cell }
}

// Whether this spoke starts at `burrow`, and the lane follows it with nothing to sift.
pub spec fn Spoke.leads_from(self, burrow: Vec2, lane: Lane, land: Shore) -> Bool {
  identical(@burrow, burrow) and @runs_over(lane.cells, land) and 0 < lane.next == lane.cells.size
}

// A place in the cell that the spoke cuts across on its way to this step, which is a diagonal one.
fn Spoke.corner_before(self, step: Int) -> Vec2 {
  (from, to) = (@point(@distance_of(step - 1)), @point(@distance_of(step)))
  to_new_column = (max(from.x, to.x).floor() - from.x) / @outward.x
  to_new_row = (max(from.y, to.y).floor() - from.y) / @outward.y
  if to_new_column < to_new_row { vec2(to.x, from.y) } else { vec2(from.x, to.y) }
}

// Shortens a length until the spoke ends clear of any pool.
pub fn Spoke.dry_length(self, wanted: F32) -> F32 {
  var length = wanted
  while length > doorstep and shore.pool_depth(@point(length)) > -pool_clearance { length -= 3 }
  length
}

// Adds the spoke's next cell to those of a lane, with the corner that it cuts to get there, if any.
// It adds neither, and returns false, if one is off the beach or has a pellet or a rival's lane.
fn Spoke.take_step(self, edit cells: List<Cell>, edit corners: List<Cell>, beach: Beach) -> Bool {
  cell = beach.land.cell_at(@point(@distance_of(cells.size))) else return false
  if not beach.is_open(cell) { return false }

  if cells.last() is some(last) and not beach.land.share_an_edge(last, cell) {
    corner = beach.land.cell_at(@corner_before(cells.size)) else return false
    if not beach.is_open(corner) { return false }
    corners.push(corner)
  }

  cells.push(cell)
  true
}

// Looks along the spoke as far as `reach`, or the first pellet or rival's lane. Returns the lane
// that leads to the longest stretch of fresh sand there, which is empty if there's none.
pub fn Spoke.survey(self, reach: F32, beach: Beach) -> Lane {
  claim @runs_over(result.cells, beach.land)
  claim result.cells.is_empty() or result.next > 0  // The burrow's own cell is never sifted.

  var cells = List<Cell>(), corners = List<Cell>()
  var fresh_from = 0, best_from = 0, best_to = 0, best_corners = 0
  while @distance_of(cells.size) < reach {
    invariant @runs_over(cells, beach.land)
    invariant (cells.is_empty() or fresh_from > 0) and (best_to == 0 or best_from > 0)

    step = cells.size
    if not @take_step(edit cells, edit corners, beach) { break }

    if @distance_of(step) < doorstep or not beach.sand.is_fresh(cells[step]) {
      fresh_from = cells.size
    }

    if cells.size - fresh_from > best_to - best_from {
      (best_from, best_to, best_corners) = (fresh_from, cells.size, corners.size)
    }
  }

  cells.truncate(best_to)
  corners.truncate(best_corners)
  Lane { cells, corners, next: best_from }
}

// The lane for a walk of this many steps, unless it meets a pellet or a rival's lane.
pub fn Spoke.clear_way(self, steps: Size, beach: Beach) -> Lane? {
  claim if result is some(lane) { @leads_from(@burrow, lane, beach.land) }

  var cells = List<Cell>(), corners = List<Cell>()
  while cells.size <= steps {
    if not @take_step(edit cells, edit corners, beach) { return none }
  }

  Lane { next: cells.size, cells, corners }
}
