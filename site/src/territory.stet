// Where the burrows are, and how far each crab's claim reaches toward its neighbors.
import random { Rng }
import shading { Vec2, noise, vec2 }
import ./border { Border, Request, Side }
import ./homes { least_gap }
import ./sand { CrabId }
import ./shore { Shore }

// No spoke is longer than this, so burrows that are twice as far apart need no border.
pub const longest_reach: F32 = 42

// Crabs dig above the wash of the waves at low tide.
const lowest_burrow = 165

// Pellets fall beside a spoke, so it stops this far inside a border.
const margin: F32 = 1.5

pub fn can_have_burrow(at: Vec2) -> Bool {
  shore.height(at) >= lowest_burrow and shore.pool_depth(at) <= -12
}

// Tries places at random, and keeps those that are dry and not too near another. Some stretches of
// the beach are more crowded than others.
pub fn dig_burrows(land: Shore, edit rng: Rng) -> List<Vec2> {
  var burrows = List<Vec2>()
  for _ in 0..land.cell_count() / 450 {
    at = vec2(F32(rng.below(land.columns)), F32(rng.below(land.rows))) + 0.5
    if not can_have_burrow(at) { continue }

    spacing = least_gap + noise(at * 0.003) * 14
    if burrows.all(other => (other - at).length_squared() > spacing * spacing) { burrows.push(at) }
  }

  burrows
}

// A neighbor as one crab sees it. `side` is the side of the border that the one who looks is on.
pub data Neighbor { crab: CrabId, toward: Vec2, border: Size, side: Side }

// `spare_borders` are the places in `borders` that crabs who moved away have left unused.
pub type Territories {
  pub readonly neighbors: List<List<Neighbor>>,
  borders: List<Border> = [],
  spare_borders: List<Size> = [],
}

pub fn Territories.new(burrows: [Vec2]) -> Territories {
  var territories = Territories { neighbors: List.filled(burrows.size, List<Neighbor>()) }
  for second in 0..burrows.size {
    for first in 0..second { territories.draw_border(first, second, burrows) }
  }

  territories
}

// A crab has moved to its place in `burrows`. Its old borders go, and it gets new ones.
pub fn Territories.resettle(edit self, crab: CrabId, burrows: [Vec2]) {
  for former in replace(edit @neighbors[crab], []) {
    @neighbors[former.crab].retain(neighbor => neighbor.crab != crab)
    @spare_borders.push(former.border)
  }

  for other in 0..burrows.size {
    if other != crab { @draw_border(other, crab, burrows) }
  }
}

// Puts a border halfway between two crabs, if they're near enough to need one.
fn Territories.draw_border(edit self, first: CrabId, second: CrabId, burrows: [Vec2]) {
  gap = (burrows[second] - burrows[first]).length()
  if gap >= longest_reach * 2 { return }

  halfway = Border(gap.to_int_clamped())
  border = @spare_borders.pop() else @borders.size
  if border < @borders.size { @borders[border] = halfway } else { @borders.push(halfway) }

  toward = (burrows[second] - burrows[first]) / gap
  @neighbors[first].push(Neighbor { crab: second, toward, border, side: :first })
  @neighbors[second].push(Neighbor { crab: first, toward: -toward, border, side: :second })
}

// The distance from a crab's burrow to its border with this neighbor.
pub fn Territories.room(self, neighbor: Neighbor) -> F32 {
  F32(@borders[neighbor.border].room(neighbor.side))
}

// How much of the length that a crab wants for a spoke is inside its claim, and which neighbor's
// border, if any, cuts it short.
pub fn Territories.limit(self, crab: CrabId, outward: Vec2, wanted: F32) -> (F32, Neighbor?) {
  var reach = wanted
  var rival: Neighbor? = none
  for neighbor in @neighbors[crab] {
    (room, approach) = (@room(neighbor) - margin, outward.dot(neighbor.toward))
    if reach * approach > room { (reach, rival) = (room / approach, neighbor) }
  }

  (reach, rival)
}

// Asks a neighbor for room. `wanted` goes from the asker's burrow to the end of the spoke that it
// would like, and `in_use` from the neighbor's burrow to the end of the one that it's on. Returns
// whether the border moved.
pub fn Territories.bargain(
  edit self,
  neighbor: Neighbor,
  wanted: Vec2,
  neighbor_wants: F32,
  in_use: Vec2,
) -> Bool {
  request = Request {
    wanted: room_for(wanted.dot(neighbor.toward)),
    neighbor_wants: room_for(neighbor_wants),
    neighbor_uses: room_for(-in_use.dot(neighbor.toward)),
  }

  @borders[neighbor.border].bargain(neighbor.side, request) > 0
}

fn room_for(distance: F32) -> Size { (max(distance, 0) + margin).ceil().to_int_clamped() }
