// The sand, and the burrows and lanes that crabs hold on it. A crab that's out has a lane from its
// burrow to the far end of the spoke that it's working, or to the site that it's moving to, and
// that lane is its way home.
import ./sand { Cell, CrabId, Mouthful, Pellet, Sand, is_brushed_away, nobody }
import ./shore { Shore }

// `cells` run outward from the burrow. The crab walks over those before `next`, and the rest are
// the part of its spoke that it has yet to sift. A diagonal step from one cell to the next passes
// over a corner of a third, and `corners` are those third cells, which it holds but doesn't sift.
pub data Lane { cells: List<Cell> = [], corners: List<Cell> = [], next: Size = 0 }
  where next <= cells.size

pub fn Lane.has(self, cell: Cell) -> Bool { @cells.has(cell) or @corners.has(cell) }

pub fn Lane.left_to_sift(self) -> Size { @cells.size - @next }

pub fn Lane.is_finished(self) -> Bool { @next == @cells.size }

pub fn Lane.crosses_itself(self) -> Bool {
  claim result == any later in 0..@cells.size {
    any earlier in 0..later { @cells[earlier] == @cells[later] }
  }

  for later, cell in @cells {
    for earlier in 0..later {
      if @cells[earlier] == cell { return true }
    }
  }

  false
}

// Whether a crab can walk the whole lane without leaving it, or squeezing between two other cells.
pub fn Lane.is_unbroken(self, land: Shore) -> Bool {
  every step in 1..@cells.size {
    land.share_an_edge(@cells[step - 1], @cells[step]) or @corners.any(corner => {
      land.share_an_edge(@cells[step - 1], corner) and land.share_an_edge(corner, @cells[step])
    })
  }
}

// Each crab has a lane, which is empty while it's at home. `held_by` indexes the lanes by cell.
pub type Beach {
  pub readonly land: Shore,
  pub readonly sand: Sand,
  pub readonly lanes: List<Lane>,
  pub readonly burrows: Set<Cell> = Set(),
  held_by: List<u16>,
}
  claim @held_by.size == @sand.loose.size and @sand.loose.size == @land.columns * @land.rows
  // No pellet ever lies in a crab's way home, whoever dropped it.
  claim every lane in @lanes {
    every cell in lane.cells { @sand.is_clear(cell) }
  }
  claim every lane in @lanes {
    every cell in lane.corners { @sand.is_clear(cell) }
  }
  claim every lane in @lanes { lane.is_unbroken(@land) }
  // Nor does one ever lie on a burrow.
  claim every cell in @burrows { @sand.is_clear(cell) }
  // The sand ahead of a crab stays fresh until that crab sifts it.
  claim every lane in @lanes {
    every step in lane.next..lane.cells.size { @sand.is_fresh(lane.cells[step]) }
  }
  claim every lane in @lanes { not lane.crosses_itself() }
  // A cell has one holder, so two crabs' lanes never meet.
  claim every crab, lane in @lanes {
    every cell in lane.cells { @held_by[cell] == crab and crab != nobody }
  }
  claim every crab, lane in @lanes {
    every cell in lane.corners { @held_by[cell] == crab and crab != nobody }
  }
  claim every method {
    @land == old @land
      and @lanes.size == old @lanes.size
      and @sand.patterns.size == old @sand.patterns.size
  }
  claim every method except [dig, fill_in] { identical(@burrows, old @burrows) }
  // Only washing and brushing take a pellet away, or change which sand is brushed.
  claim every method except [wash, brush] {
    @sand.brushed == old @sand.brushed
      and every maker, pattern in old @sand.patterns { grew_from(pattern, @sand.patterns[maker]) }
  }

// Whether a pattern still has every pellet that it had before, just as it was.
pub spec fn grew_from(before: [Pellet], now: [Pellet]) -> Bool {
  before.size <= now.size and every index, pellet in before { now[index] == pellet }
}

pub spec fn keeps_pellets(before: Beach, now: Beach) -> Bool {
  now.sand.patterns.size == before.sand.patterns.size
    and now.sand.brushed == before.sand.brushed
    and every maker, pattern in before.sand.patterns {
      grew_from(pattern, now.sand.patterns[maker])
    }
}

pub fn Beach.new(land: Shore, crab_count: Size) -> Beach {
  Beach {
    land,
    sand: Sand(land.cell_count(), crab_count),
    lanes: List.filled(crab_count, Lane {}),
    held_by: List.filled(land.cell_count(), nobody),
  }
}

// No lane ever slips between two pellets that meet at a corner. The cells on either side of a
// diagonal step each have the row of one of its ends, and the column of the other.
pub proof fn no_lane_is_pinched(beach: Beach, crab: CrabId, step: Size) {
  require crab < beach.lanes.size and 0 < step < beach.lanes[crab].cells.size

  spec (from, to) = (beach.lanes[crab].cells[step - 1], beach.lanes[crab].cells[step])
  spec across = to % beach.land.columns - from % beach.land.columns

  claim if across.abs() == 1 and (to - from - across).abs() == beach.land.columns {
    any side in 0..beach.sand.loose.size {
      (side == from + across or side == to - across) and beach.sand.is_clear(side)
    }
  }
}

// Whether this cell has no pellet on it, and isn't in anyone's lane.
pub fn Beach.is_open(self, cell: Cell) -> Bool {
  claim if result {
    every lane in @lanes { not lane.has(cell) }
  }

  @sand.is_clear(cell) and @held_by[cell] == nobody
}

// Gives a lane to a crab that has none, if all of it is open and its spoke is on fresh sand.
pub fn Beach.start_spoke(edit self, crab: CrabId, lane: Lane) -> Bool {
  spec is_usable =
    not lane.is_finished() and not lane.crosses_itself() and lane.is_unbroken(old @land)
  spec is_open = every cell in lane.cells + lane.corners { (old self).is_open(cell) }
  spec is_fresh = every step in lane.next..lane.cells.size {
    (old @sand).is_fresh(lane.cells[step])
  }

  claim result == (old @lanes[crab].cells.is_empty() and is_usable and is_open and is_fresh)
  claim if result { @lanes[crab] == lane } else { identical(self, old self) }
  claim identical(@sand, old @sand)
  claim every other, held in old @lanes { other == crab or @lanes[other] == held }

  @lanes[crab].cells.is_empty() and not lane.is_finished() and @hold(crab, lane)
}

// Gives a lane to a crab that has none, if all of it is open, and what's left to sift is fresh.
pub fn Beach.hold(edit self, crab: CrabId, lane: Lane) -> Bool {
  spec is_usable = not lane.crosses_itself() and lane.is_unbroken(old @land)
  spec is_open = every cell in lane.cells + lane.corners { (old self).is_open(cell) }
  spec is_fresh = every step in lane.next..lane.cells.size {
    (old @sand).is_fresh(lane.cells[step])
  }

  claim result == (old @lanes[crab].cells.is_empty() and is_usable and is_open and is_fresh)
  claim if result { @lanes[crab] == lane } else { identical(self, old self) }
  claim identical(@sand, old @sand)
  claim every other, held in old @lanes { other == crab or @lanes[other] == held }

  if not @lanes[crab].cells.is_empty() or lane.crosses_itself() { return false }

  for step, cell in lane.cells {
    if not @is_open(cell) or (step >= lane.next and not @sand.is_fresh(cell)) { return false }
  }

  if not lane.corners.all(cell => @is_open(cell)) or not lane.is_unbroken(@land) { return false }

  for cell in lane.cells { @held_by[cell] = u16(crab) }
  for cell in lane.corners { @held_by[cell] = u16(crab) }
  @lanes[crab] = lane
  true
}

// Sifts the next cell of a crab's spoke, and drops the pellet on the cell `at`. If that isn't open
// or has a burrow, or the spoke is finished, it does nothing and returns false.
pub fn Beach.sift(edit self, crab: CrabId, at: Cell, grains: Mouthful) -> Bool {
  spec lane = old @lanes[crab]

  claim result == (not lane.is_finished() and old @is_open(at) and not @burrows.has(at))
  claim if result {
    @sand.patterns[crab]
      == old @sand.patterns[crab] + [Pellet { from: lane.cells[lane.next], at, grains }]
  } else {
    identical(self, old self)
  }

  claim every other, pattern in old @sand.patterns {
    other == crab or @sand.patterns[other] == pattern
  }

  claim if result { @lanes[crab] == Lane { ..lane, next: lane.next + 1 } }
  claim every other, held in old @lanes { other == crab or @lanes[other] == held }

  from = @lanes[crab].cells.get(@lanes[crab].next) else return false
  if not @is_open(at) or @burrows.has(at) { return false }
  @sand.roll(crab, Pellet { from, at, grains })
  @lanes[crab].next += 1
  true
}

// Steps over the next cell of a spoke, as a crab does when it has nowhere to put the pellet.
pub fn Beach.skip(edit self, crab: CrabId) {
  require not @lanes[crab].is_finished()
  claim identical(@sand, old @sand)
  claim @lanes[crab] == Lane { ..old @lanes[crab], next: old @lanes[crab].next + 1 }
  claim every other, held in old @lanes { other == crab or @lanes[other] == held }

  @lanes[crab].next += 1
}

// Frees the lane of a crab that has reached its burrow.
pub fn Beach.release(edit self, crab: CrabId) {
  claim @lanes[crab].cells.is_empty() and identical(@sand, old @sand)
  claim every other, held in old @lanes { other == crab or @lanes[other] == held }
  claim every cell in old @lanes[crab].cells { @is_open(cell) }
  claim every cell in old @lanes[crab].corners { @is_open(cell) }

  for cell in @lanes[crab].cells { @held_by[cell] = nobody }
  for cell in @lanes[crab].corners { @held_by[cell] = nobody }
  @lanes[crab] = Lane {}
}

// Digging takes no grains, and leaves the sand as fresh as it was.
pub fn Beach.dig(edit self, cell: Cell) {
  proved require @sand.is_clear(cell)
  claim identical(@sand, old @sand) and @lanes == old @lanes

  @burrows.add(cell)
}

pub fn Beach.fill_in(edit self, cell: Cell) {
  claim identical(@sand, old @sand) and @lanes == old @lanes

  _ = @burrows.swap_remove(cell)
}

pub fn Beach.brush(edit self, crab: CrabId) {
  claim is_brushed_away(crab, old @sand, @sand) and @lanes == old @lanes

  @sand.brush(crab)
}

// The tide smooths one crab's pattern away.
pub fn Beach.wash(edit self, crab: CrabId) {
  claim @sand.patterns[crab].is_empty() and @sand.brushed[crab].is_empty() and @lanes == old @lanes
  claim every other, pattern in old @sand.patterns {
    other == crab or @sand.patterns[other] == pattern
  }

  claim every other, cells in old @sand.brushed { other == crab or @sand.brushed[other] == cells }

  @sand.wash(crab)
}
