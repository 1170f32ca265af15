// Where each crab lives, and the site that it has set out for, if any. Other modules can only
// change those by the methods here, so burrows keep their distance whatever the crabs do.
import ./sand { Cell, CrabId }
import ./shore { Shore }

// This is in cells, from the middle of one burrow to the middle of another.
pub const least_gap = 30

pub type Homes {
  pub readonly land: Shore,
  pub readonly burrows: List<Cell> = [],
  pub readonly sites: List<Cell?> = [],
}
  claim @sites.size == @burrows.size
  // Each crab's one home is at least 30 cells from every other's.
  claim every crab, burrow in @burrows {
    every other, theirs in @burrows { other == crab or are_apart(@land, burrow, theirs) }
  }
  // So is its site, from every other's home and site, so it can settle whoever else has by then.
  claim every crab, site in @sites {
    every other, theirs in @burrows {
      if other != crab and site is some(mine) { are_apart(@land, mine, theirs) }
    }
  }
  claim every crab, site in @sites {
    every other, their_site in @sites {
      if other != crab and site is some(mine) and their_site is some(theirs) {
        are_apart(@land, mine, theirs)
      }
    }
  }
  claim every method { @land == old @land }

spec fn are_apart(land: Shore, a: Cell, b: Cell) -> Bool {
  across = a % land.columns - b % land.columns
  down = a / land.columns - b / land.columns
  across * across + down * down >= 30 * 30
}

fn keeps_away(land: Shore, a: Cell, b: Cell) -> Bool {
  claim result == are_apart(land, a, b) and result == are_apart(land, b, a)

  across = a % land.columns - b % land.columns
  down = a / land.columns - b / land.columns
  across * across + down * down >= least_gap * least_gap
}

pub fn Homes.new(land: Shore) -> Homes { Homes { land } }

// Whether a cell is far enough from the home and the site of every crab but this one.
fn Homes.has_room(self, crab: Int, cell: Cell) -> Bool {
  every other, burrow in @burrows {
    other == crab
      or (keeps_away(@land, cell, burrow)
        and (@sites[other] is not some(site) or keeps_away(@land, cell, site)))
  }
}

// Gives the next crab its first home.
pub fn Homes.add(edit self, burrow: Cell) {
  require @has_room(@burrows.size, burrow)
  claim @burrows == old @burrows + [burrow]

  @burrows.push(burrow)
  @sites.push(none)
}

// Keeps a site for a crab, unless it's too near another's home or site.
pub fn Homes.reserve(edit self, crab: CrabId, site: Cell) -> Bool {
  spec has_room = every other, burrow in old @burrows {
    if other != crab {
      are_apart(old @land, site, burrow)
        and if (old @sites)[other] is some(theirs) { are_apart(old @land, site, theirs) }
    }
  }

  claim result == has_room
  claim if result { @sites[crab] == site } else { identical(self, old self) }
  claim @burrows == old @burrows
  claim every other, theirs in old @sites { other == crab or @sites[other] == theirs }

  if not @has_room(crab, site) { return false }
  @sites[crab] = site
  true
}

pub fn Homes.free_site(edit self, crab: CrabId) {
  claim @burrows == old @burrows and @sites == (old @sites).with_item_at(crab, none)

  @sites[crab] = none
}

// A crab's site becomes its home.
pub fn Homes.settle(edit self, crab: CrabId) {
  require @sites[crab] is not none
  claim old @sites[crab] == @burrows[crab] and @sites[crab] is none
  claim every other, theirs in old @burrows { other == crab or @burrows[other] == theirs }

  if @sites[crab].take() is some(site) { @burrows[crab] = site }
}
