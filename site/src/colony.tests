// Other tests set a colony up with the helpers here, since only this file can reach inside one.
import ./trials { cove, middle, run_for, run_until }

pub const shoreline = Shore { columns: 700, rows: 600 }

// A colony at low tide, whose crabs are still underground, and whose first few are hungry.
pub fn street(burrows: [Vec2], hungry: Int = 1, land: Shore = shoreline) -> Colony {
  var colony = Colony.living_in(burrows, land, random.new(1))
  skip_tide_until(edit colony, tide => tide.stage == :low)
  for id in 0..hungry { colony.crabs[id].digest(100) }
  colony
}

pub fn two_neighbors() -> Colony { street([middle(500, 400), middle(560, 400)]) }

// No time passes for the crabs.
pub fn skip_tide_until(edit colony: Colony, is_over: fn(Tide) -> Bool) {
  while not is_over(colony.tide) { colony.tide.step(0.25) }
}

// Sends a hungry crab to a site of the test's choosing, before it can look for its own.
pub fn send(edit colony: Colony, id: CrabId, site: Vec2) {
  run_until(edit colony, now => now.crabs[id].is_looking())
  walk = Outlook(id, colony.homes, 0).walk_to(site, colony.beach) else panic("that's no site")
  colony.set_out(id, walk)
}

// The crab stays down for a few seconds, as it would for the flood, and takes no fright.
pub fn keep_home(edit colony: Colony, id: CrabId) { colony.crabs[id].sit_out_tide() }

pub fn bargain_now(edit colony: Colony, id: CrabId) { colony.ask_for_room(id) }

// The pellets of a crab that's sifting make way for new ones of these sizes.
pub fn replace_pellets(edit colony: Colony, id: CrabId, sizes: [Int]) {
  colony.beach.wash(id)
  for at, grains in sizes { expect colony.beach.sift(id, at, grains) }
}

test "the sand's pellets, and the balls that are made from them, are where the marks were" (
  seed: u8,
) {
  var colony = Colony(cove, seed)
  run_for(edit colony, 100)
  marks = colony.take_marks().map(mark => (cell_of(mark.to), cell_of(mark.pellet), mark.grains))
  pellets = colony.beach.sand.patterns.flat_map(pattern => {
    pattern.map(pellet => (Int(pellet.from), Int(pellet.at), F32(pellet.grains)))
  })

  balls = colony.balls().map(ball => (cell_of(ball.at), ball.grains))
  expect marks.size > 100
    and pellets.sorted_by(cells => cells.0) == marks.sorted_by(cells => cells.0)
  expect balls == pellets.map(((_, at, grains)) => (at, grains))
}

fn cell_of(at: Vec2) -> Int { cove.cell_at(at) else panic("it's off the beach") }
