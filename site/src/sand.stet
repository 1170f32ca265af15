// The sand and the pellets that are made of it, counted in whole grains. The beach is a list of
// cells, each about as wide as a pellet. Other modules can only move grains by `roll`, `brush` and
// `wash`, so the rules here hold whatever the crabs, the viewer and the tide do.

pub const grains_per_cell = 200

// A list that names a crab for each cell has this where there is none.
pub const nobody = 65535

pub type Cell = Size
pub type CrabId = Int where 0 <= it < nobody
pub type Mouthful = Int where 1 <= it <= grains_per_cell

// A pellet's grains were sifted out of the cell `from`, and it lies on the cell `at`.
pub data Pellet { from: Cell, at: Cell, grains: Mouthful }

// Each crab has a pattern, which is its pellets on the beach. Its `brushed` cells are those that
// it has sifted since the last tide, and whose pellets have been brushed away. `sifted_by` and
// `covered_by` index these by cell, so that nobody has to search a million pellets.
pub type Sand {
  pub readonly loose: List<u8>,
  pub readonly patterns: List<List<Pellet>>,
  pub readonly brushed: List<List<Cell>>,
  pub readonly grains_on_beach: Int,
  pub readonly grains_in_pellets: Int = 0,
  sifted_by: List<u16>,
  covered_by: List<u16>,
} where sifted_by.size == loose.size and covered_by.size == loose.size
  // Grains in pellets and grains on the beach always make the same total.
  claim @grains_on_beach + @grains_in_pellets == @loose.size * grains_per_cell
  claim @grains_on_beach == @loose.sum(grains => Int(grains))
  claim @grains_in_pellets == @patterns.sum(pattern => pattern.sum(pellet => pellet.grains))
  claim every crab, pattern in @patterns {
    every pellet in pattern {
      pellet.from < @loose.size
        and @sifted_by[pellet.from] == crab
        and pellet.at < @loose.size
        and @covered_by[pellet.at] == crab
        and crab != nobody
    }
  }
  // A cell lacks just the grains of the pellet that came from it, and a fresh one lacks none.
  claim every pattern in @patterns {
    every pellet in pattern { @loose[pellet.from] + pellet.grains == grains_per_cell }
  }
  claim every cell, crab in @sifted_by { crab != nobody or @loose[cell] == grains_per_cell }
  // A brushed cell has all of its grains back, but it has still been sifted.
  claim @brushed.size == @patterns.size
  claim every crab, cells in @brushed {
    every cell in cells {
      cell < @loose.size
        and @loose[cell] == grains_per_cell
        and @sifted_by[cell] == crab
        and crab != nobody
    }
  }
  // A crab never sifts a cell twice, or puts two pellets on one. The indexes keep rivals off it.
  claim every pattern in @patterns {
    every later in 0..pattern.size {
      every earlier in 0..later {
        pattern[earlier].from != pattern[later].from and pattern[earlier].at != pattern[later].at
      }
    }
  }
  // The indexes name no pellet or brushed cell that isn't there.
  claim every cell, crab in @sifted_by {
    crab == nobody
      or (crab < @brushed.size and @brushed[crab].has(cell))
      or (crab < @patterns.size and any pellet in @patterns[crab] { pellet.from == cell })
  }
  claim every cell, crab in @covered_by {
    crab == nobody
      or (crab < @patterns.size and any pellet in @patterns[crab] { pellet.at == cell })
  }

pub fn Sand.new(cell_count: Size, crab_count: Size) -> Sand {
  claim result.loose.size == cell_count and result.patterns.size == crab_count
  claim every cell in 0..cell_count { result.is_fresh(cell) and result.is_clear(cell) }

  Sand {
    loose: List.filled(cell_count, grains_per_cell),
    patterns: List.filled(crab_count, List<Pellet>()),
    brushed: List.filled(crab_count, List<Cell>()),
    grains_on_beach: cell_count * grains_per_cell,
    sifted_by: List.filled(cell_count, nobody),
    covered_by: List.filled(cell_count, nobody),
  }
}

// Whether this cell is on the beach, and hasn't been sifted since the last tide.
pub fn Sand.is_fresh(self, cell: Cell) -> Bool {
  spec has_given_no_pellet = every pattern in @patterns {
    every pellet in pattern { pellet.from != cell }
  }

  spec is_unbrushed = every cells in @brushed { not cells.has(cell) }

  claim result == (cell < @loose.size and has_given_no_pellet and is_unbrushed)
  claim result == (cell < @loose.size and @loose[cell] == grains_per_cell and is_unbrushed)

  cell < @loose.size and @sifted_by[cell] == nobody
}

// Whether this cell is on the beach, and has no pellet on it.
pub fn Sand.is_clear(self, cell: Cell) -> Bool {
  spec has_no_pellet = every pattern in @patterns {
    every pellet in pattern { pellet.at != cell }
  }

  claim result == (cell < @loose.size and has_no_pellet)

  cell < @loose.size and @covered_by[cell] == nobody
}

// Takes a pellet's grains out of fresh sand, and leaves it on a clear cell.
pub fn Sand.roll(edit self, crab: CrabId, pellet: Pellet) {
  proved require @is_fresh(pellet.from) and @is_clear(pellet.at)
  claim @loose.size == old @loose.size and @patterns.size == old @patterns.size
  claim @patterns[crab] == old @patterns[crab] + [pellet] and @brushed == old @brushed
  claim every other, pattern in old @patterns { other == crab or @patterns[other] == pattern }
  claim every cell: Cell {
    @is_fresh(cell) == ((old self).is_fresh(cell) and cell != pellet.from)
  }

  claim every cell: Cell {
    @is_clear(cell) == ((old self).is_clear(cell) and cell != pellet.at)
  }

  @loose[pellet.from] -= u8(pellet.grains)
  @grains_on_beach -= pellet.grains
  @patterns[crab].push(pellet)
  @grains_in_pellets += pellet.grains
  @sifted_by[pellet.from] = u16(crab)
  @covered_by[pellet.at] = u16(crab)
}

// Crumbles one crab's pellets back into the hollows that they came from. That makes no sand fresh.
pub fn Sand.brush(edit self, crab: CrabId) {
  claim is_brushed_away(crab, old self, self)
  claim every cell: Cell {
    if (old self).is_clear(cell) { @is_clear(cell) }
  }

  crumbling = replace(edit @patterns[crab], [])
  for done, pellet in crumbling {
    invariant every cell in 0..@loose.size {
      if any index in 0..done { crumbling[index].from == cell } {
        @loose[cell] == grains_per_cell
      } else {
        @loose[cell] == (old @loose)[cell]
      }
    }

    invariant every cell in 0..@loose.size {
      if any index in 0..done { crumbling[index].at == cell } {
        @covered_by[cell] == nobody
      } else {
        @covered_by[cell] == (old @covered_by)[cell]
      }
    }

    @grains_in_pellets -= pellet.grains
    @loose[pellet.from] += u8(pellet.grains)
    @grains_on_beach += pellet.grains
    @covered_by[pellet.at] = nobody
  }

  @brushed[crab].extend(crumbling.map(pellet => pellet.from))
}

// Whether this crab's pellets have all gone, and left their sand level but no fresher, while every
// other crab's are just as they were.
pub spec fn is_brushed_away(crab: CrabId, before: Sand, now: Sand) -> Bool {
  gone = before.patterns[crab]
  keeps_others = every other, pattern in before.patterns {
    other == crab
      or (now.patterns[other] == pattern and now.brushed[other] == before.brushed[other])
  }

  is_level = every pellet in gone {
    now.loose[pellet.from] == grains_per_cell and now.is_clear(pellet.at)
  }

  now.loose.size == before.loose.size
    and now.patterns.size == before.patterns.size
    and now.patterns[crab].is_empty()
    and now.brushed[crab] == before.brushed[crab] + gone.map(pellet => pellet.from)
    and now.grains_on_beach == before.grains_on_beach + gone.sum(pellet => pellet.grains)
    and keeps_others
    and is_level
    and every cell: Cell { now.is_fresh(cell) == before.is_fresh(cell) }
}

// The tide melts one crab's pellets in the same way, and freshens all the sand that it has sifted.
pub fn Sand.wash(edit self, crab: CrabId) {
  claim @loose.size == old @loose.size and @patterns.size == old @patterns.size
  claim @patterns[crab].is_empty() and @brushed[crab].is_empty()
  claim every other, pattern in old @patterns { other == crab or @patterns[other] == pattern }
  claim every other, cells in old @brushed { other == crab or @brushed[other] == cells }
  claim every cell: Cell {
    if (old self).is_clear(cell) { @is_clear(cell) }
  }

  claim every cell: Cell {
    if (old self).is_fresh(cell) { @is_fresh(cell) }
  }

  claim every pellet in old @patterns[crab] { @is_fresh(pellet.from) and @is_clear(pellet.at) }
  claim every cell in old @brushed[crab] { @is_fresh(cell) }

  @brush(crab)
  for cell in replace(edit @brushed[crab], []) { @sifted_by[cell] = nobody }
}

// Once the tide has washed every crab's sand, the whole beach is fresh, clear and level.
pub proof fn washed_sand_is_smooth(sand: Sand) {
  require every pattern in sand.patterns { pattern.is_empty() }
  require every cells in sand.brushed { cells.is_empty() }

  claim every cell, grains in sand.loose {
    sand.is_fresh(cell) and sand.is_clear(cell) and grains == grains_per_cell
  }
}
