// The line between two neighbors' claims, and the bargain that moves it. Distances are in cells,
// along the line from one burrow to the other.

// No bargain leaves a crab less room than this, which is enough for a rosette.
pub const least_room = 11

pub type Side = first | second
pub type Gap = Int where it >= 2 * least_room

pub table other(side: Side) -> Side {
  :first  => :second
  :second => :first
}

// The burrows are `gap` apart, and the border is `mark` from the first.
pub type Border { pub readonly gap: Gap, mark: Int }
  claim least_room <= @mark <= @gap - least_room

pub fn Border.new(gap: Gap) -> Border { Border { gap, mark: gap / 2 } }

pub fn Border.room(self, side: Side) -> Int {
  claim result >= least_room

  if side == :first { @mark } else { @gap - @mark }
}

pub proof fn claims_meet_and_never_overlap(border: Border) {
  claim border.room(:first) + border.room(:second) == border.gap
}

// How far the asker would like to reach, how far its neighbor would, and how far the spoke that the
// neighbor is working now does.
pub data Request { wanted: Size, neighbor_wants: Size, neighbor_uses: Size }

// The neighbor gives up the room that it doesn't want, and they split what they both want. Returns
// how much room the asker gained.
pub fn Border.bargain(edit self, asker: Side, request: Request) -> Int {
  spec neighbor_needs = max(max(request.neighbor_wants, request.neighbor_uses), least_room)

  claim @gap == old @gap
  claim result >= 0 and @room(asker) == old @room(asker) + result

  // The asker takes no more than it wants, and gets all of that if there's enough for both.
  claim result == 0 or @room(asker) <= request.wanted
  claim if request.wanted + neighbor_needs <= @gap { @room(asker) >= request.wanted }

  // The neighbor never loses sand that it's using, and never ends up the shorter of room.
  claim result == 0 or @room(other(asker)) >= request.neighbor_uses
  claim result == 0 or request.neighbor_wants - @room(other(asker)) <= request.wanted - @room(asker)

  // Nor does the asker, by more than a cell, unless the neighbor can spare no more.
  claim @room(asker) >= request.wanted
    or request.wanted - @room(asker) <= request.neighbor_wants - @room(other(asker)) + 1
    or @room(other(asker)) <= max(request.neighbor_uses, least_room)

  even_split = (@gap + request.wanted - request.neighbor_wants) / 2
  most_spared = @gap - max(request.neighbor_uses, least_room)
  gain = max(min(request.wanted, min(even_split, most_spared)) - @room(asker), 0)
  @mark += if asker == :first { gain } else { -gain }
  gain
}
