// Other tests set a colony up with the helpers here, since only this file can reach inside one.
import ./trials { cove, middle, run_for, run_until }

pub const shoreline = Shore { columns: 700, rows: 600 }

// A colony at low tide, whose crabs are still underground, and whose first few are hungry.
pub fn street(burrows: [Vec2], hungry: Int = 1, land: Shore = shoreline) -> Colony {
  var colony = Colony.living_in(burrows, land, random.new(1))
  skip_tide_until(edit colony, tide => tide.stage == :low)
  for id in 0..hungry { colony.crabs[id].digest(100) }
  colony
}

pub fn two_neighbors() -> Colony { street([middle(500, 400), middle(560, 400)]) }

// No time passes for the crabs.
pub fn skip_tide_until(edit colony: Colony, is_over: fn(Tide) -> Bool) {
  while not is_over(colony.tide) { colony.tide.step(0.25) }
}

// Sends a hungry crab to a site of the test's choosing, before it can look for its own.
pub fn send(edit colony: Colony, id: CrabId, site: Vec2) {
  run_until(edit colony, now => now.crabs[id].is_looking())
  walk = Outlook(id, colony.homes, 0).walk_to(site, colony.beach) else panic("that's no site")
  colony.set_out(id, walk)
}

// The crab stays down for a few seconds, as it would for the flood, and takes no fright.
pub fn keep_home(edit colony: Colony, id: CrabId) { colony.crabs[id].sit_out_tide() }

pub fn bargain_now(edit colony: Colony, id: CrabId) { colony.ask_for_room(id) }

// The pellets of a crab that's sifting make way for new ones of these sizes.
pub fn replace_pellets(edit colony: Colony, id: CrabId, sizes: [Int]) {
  colony.beach.wash(id)
  for at, grains in sizes { expect colony.beach.sift(id, at, grains) }
}

test "marks that are retraced from the sand are in the same cells as the first ones" (seed: u8) {
  var colony = Colony(cove, seed)
  run_for(edit colony, 100)
  (first, retraced) = (colony.take_marks(), colony.retrace_marks())
  expect first.size > 100 and cells_of(retraced) == cells_of(first)
}

fn cells_of(marks: [Mark]) -> List<(Int, Int, F32)> {
  marks
    .map(mark => (cell_of(mark.to), cell_of(mark.pellet), mark.grains))
    .sorted_by(cells => cells.0)
}

fn cell_of(at: Vec2) -> Int { cove.cell_at(at) else panic("it's off the beach") }
