// All the crabs on a beach, their dealings with each other, and what the tide does to them.
import random { Rng }
import shading { Vec2 }
import ./beach { Beach, grew_from, keeps_pellets }
import ./crab { Crab, Mark, Trail }
import ./furrows { Furrow }
import ./gulls
import ./homes { Homes }
import ./hunger
import ./imprints { Ball, Imprints, differ_only_in_furrows }
import ./sand { CrabId, is_brushed_away }
import ./shadow { Shadow }
import ./shore { Shore }
import ./site { Outlook, Walk }
import ./territory { Territories }
import ./tide { Sea, Tide, washing_depth }

// A crab takes at most one mouthful in a step, so steps of more seconds than this would slow it.
pub const longest_step: F32 = 0.25

pub type Colony {
  pub readonly land: Shore,
  pub readonly beach: Beach,
  pub readonly crabs: List<Crab>,
  pub readonly homes: Homes,
  pub readonly territories: Territories,
  pub readonly tide: Tide,
  pub readonly imprints: Imprints,
  seconds_lived: F64 = 0.0,
  burrow_heights: List<F32>,
  rng: Rng,
}
  claim @burrow_heights.size == @crabs.size and @beach.sand.patterns.size == @crabs.size
  claim @beach.lanes.size == @crabs.size and @beach.land == @land
  // A crab that's away from its burrow always holds a lane, so the beach keeps its way home clear.
  claim every id, crab in @crabs { crab.id == id and crab.holds(@beach.lanes[id], @land) }
  // Each crab lives in its one home, which the beach keeps free of pellets.
  claim @homes.burrows.size == @crabs.size and @homes.land == @land
  claim every id, home in @homes.burrows {
    identical(@crabs[id].spoke.burrow, @land.middle_of(home)) and @beach.burrows.has(home)
  }
  // A crab that's moving house has a site, and its lane ends there.
  claim every id, crab in @crabs {
    if crab.is_bound_for_site() {
      @homes.sites[id] is some(site) and @beach.lanes[id].cells.last() == site
    }
  }
  claim every method { @crabs.size == old @crabs.size }
  // Unless it's brushed away, a pellet stays as it is until the sea is deep over its maker's
  // burrow, even between two waves. Brushed sand stays sifted for just as long.
  claim every method except [brush] {
    every id, pattern in old @beach.sand.patterns {
      is_deep(@tide, old @burrow_heights[id])
        or (grew_from(pattern, @beach.sand.patterns[id])
          and @beach.sand.brushed[id] == old @beach.sand.brushed[id])
    }
  }

spec fn is_deep(tide: Tide, height: F32) -> Bool {
  tide.stage != :low and Sea(tide).trough() - washing_depth > height
}

pub fn Colony.new(land: Shore, seed: Int) -> Colony {
  var rng = random.new(seed)
  burrows = territory.dig_burrows(land, edit rng)
  Colony.living_in(burrows, land, rng)
}

// A colony begins under water, as the tide starts to ebb. Each burrow is in the middle of a cell.
pub fn Colony.living_in(burrows: [Vec2], land: Shore, take rng: Rng) -> Colony {
  var crabs = List<Crab>(), homes = Homes(land), beach = Beach(land, burrows.size)
  for id, burrow in burrows {
    invariant crabs.size == id and every index, crab in crabs {
      crab.id == index and crab.activity == :hiding and crab.distance == 0
    }

    cell = land.cell_at(burrow) else panic("a burrow is off the beach")
    homes.add(cell)
    beach.dig(cell)
    crabs.push(Crab(id, land.middle_of(cell), edit rng))
  }

  Colony {
    land,
    beach,
    crabs,
    homes,
    territories: Territories(burrows),
    tide: Tide(land),
    imprints: Imprints(burrows.size),
    burrow_heights: burrows.map(shore.height),
    rng,
  }
}

pub fn Colony.gull_shadows(self) -> List<Shadow> {
  gulls.shadows_over(@land, @seconds_lived, @tide)
}

pub fn Colony.is_flooded(self, id: CrabId) -> Bool { @tide.level() > @burrow_heights[id] }

// The crab that's nearest to a place, or whose burrow is, unless they're all out of reach of it.
pub fn Colony.crab_near(self, at: Vec2) -> Crab? {
  nearest = try @crabs.min_by(crab => distance_to(crab, at))
  if distance_to(nearest, at) < territory.longest_reach { nearest } else { none }
}

fn distance_to(crab: Crab, at: Vec2) -> F32 {
  min((crab.at() - at).length(), (crab.spoke.burrow - at).length())
}

// Whether a crab is hungry and uncovered, and has neither moved nor given up.
pub fn Colony.is_moving_house(self, crab: Crab) -> Bool {
  crab.hunger.wants_to_move() and not @is_flooded(crab.id)
}

// The one of those that's most worth watching, which is the walker with the farthest to go, if any.
pub fn Colony.mover_to_watch(self) -> Crab? {
  @crabs.filter(crab => @is_moving_house(crab)).max_by(crab => {
    way_left = @lane_span(crab).length() - crab.distance
    (crab.activity == :moving, crab.activity == :digging, crab.is_looking(), way_left)
  })
}

pub fn Colony.call_tide(edit self) { @tide.call() }

pub fn Colony.brush(edit self, id: CrabId) {
  claim is_brushed_away(id, old @beach.sand, @beach.sand)

  // No crab's meal, nerves or spoke changes, and nor does any burrow, border or trail.
  claim identical(self, Colony { ..old self, beach: @beach, imprints: @imprints })
  claim @beach.lanes == old @beach.lanes and differ_only_in_furrows(old @imprints, @imprints)

  @beach.brush(id)
  @imprints.brush(id)
}

pub fn Colony.step(edit self, seconds: F32) {
  @seconds_lived += seconds
  floods = @tide.floods
  @tide.step(seconds)
  has_flooded = @tide.floods > floods
  @imprints.step(seconds, has_flooded)

  if has_flooded { @compare_meals() }
  if @tide.stage != :low { @meet_tide() }
  for gull in @gull_shadows() { @startle(gull) }

  @step_crabs(seconds)
}

fn Colony.step_crabs(edit self, seconds: F32) {
  claim keeps_pellets(old @beach, @beach) and identical(@tide, old @tide)

  for id in 0..@crabs.size {
    if @crabs[id].wants_site() { @look_for_site(id) }
    if @crabs[id].wants_spoke() { @find_spoke(id) }
    @step_crab(id, seconds)
    if @crabs[id].has_dug() { @settle(id) }
  }
}

fn Colony.find_spoke(edit self, id: CrabId) {
  proved require id < @crabs.size and @crabs[id].wants_spoke()
  claim keeps_pellets(old @beach, @beach)

  @ask_for_room(id)
  @crabs[id].choose_spoke(edit @beach, @territories, edit @rng)
}

fn Colony.step_crab(edit self, id: CrabId, seconds: F32) {
  proved require id < @crabs.size
  claim keeps_pellets(old @beach, @beach)

  if @crabs[id].step(seconds, edit @beach, edit @rng) is some(mark) { @imprints.add_mark(id, mark) }
}

pub fn Colony.startle(edit self, shadow: Shadow) {
  for id in 0..@crabs.size {
    if shadow.covers(@crabs[id].at()) {
      @crabs[id].startle()
      @free_site(id)
    }
  }
}

fn Colony.compare_meals(edit self) {
  claim if hunger.median((old @crabs).map(crab => crab.hunger.meal)) is some(middle) {
    every id, before in old @crabs {
      @crabs[id].hunger.is_hungry == (before.hunger.meal * 2 < middle)
    }
  }

  median = hunger.median(@crabs.map(crab => crab.hunger.meal)) else return
  for edit crab in @crabs { crab.digest(median) }
}

fn Colony.meet_tide(edit self) {
  proved require @tide.stage != :low
  claim every id, height in @burrow_heights {
    if is_deep(@tide, height) {
      @beach.sand.patterns[id].is_empty() and @beach.sand.brushed[id].is_empty()
    }
  }

  (warning_line, washing_line) = (@tide.warning_line(), @tide.washing_line())
  for id in 0..@crabs.size {
    // A crab that's moving toward the sea would meet the water before its burrow did.
    height = @burrow_heights[id]
    site_height = @homes.sites[id].map(site => shore.height(@land.middle_of(site))) else height
    if warning_line > min(height, site_height) {
      @crabs[id].sit_out_tide()
      @free_site(id)
    }

    if washing_line > height { @beach.wash(id) }
  }
}

fn Colony.look_for_site(edit self, id: CrabId) {
  proved require id < @crabs.size and @crabs[id].is_looking()
  claim identical(@beach.sand, old @beach.sand)

  found = Outlook(id, @homes, @tide.waterline()).find_walk(@crabs[id].looks, @beach)
  @crabs[id].finish_look()
  if found is some(walk) { @set_out(id, walk) }
}

fn Colony.set_out(edit self, id: CrabId, walk: Walk) {
  proved require id < @crabs.size and @crabs[id].is_looking()
  proved require walk.spoke.leads_from(@crabs[id].spoke.burrow, walk.lane, @land)
  claim identical(@beach.sand, old @beach.sand)

  if not @homes.reserve(id, walk.site()) { return }
  if not @crabs[id].set_out(walk, edit @beach) { @homes.free_site(id) }
}

// A crab that has turned for home has no more use for its site.
fn Colony.free_site(edit self, id: CrabId) {
  proved require id < @crabs.size and not @crabs[id].is_bound_for_site()

  if @homes.sites[id] is not none { @imprints.add_trail(@crabs[id].trail()) }
  @homes.free_site(id)
}

// The hole that a crab has dug becomes its home, for its neighbors and for the tide.
fn Colony.settle(edit self, id: CrabId) {
  proved require id < @crabs.size and @crabs[id].has_dug()
  claim identical(@beach.sand, old @beach.sand)

  @imprints.add_trail(Trail { ..@crabs[id].trail(), has_moved_out: true })
  @beach.fill_in(@homes.burrows[id])
  @homes.settle(id)
  @beach.dig(@homes.burrows[id])

  burrow = @land.middle_of(@homes.burrows[id])
  @crabs[id].settle(burrow, edit @beach)
  @burrow_heights[id] = shore.height(burrow)
  @territories.resettle(id, @crabs.map(crab => crab.spoke.burrow))
}

// If a border cuts a crab's next spoke short, it bargains with the neighbor on the other side.
fn Colony.ask_for_room(edit self, id: CrabId) {
  (outward, reach) = (@crabs[id].spoke_ahead(0).outward, @crabs[id].reach())
  (_, some(neighbor)) = @territories.limit(id, outward, reach) else return

  // A rival cares less for the sand on this side while it's working the other way.
  rival = @crabs[neighbor.crab]
  rival_wants = rival.reach() * (0.75 - rival.spoke.outward.dot(neighbor.toward) * 0.25)

  // A walk to a new home isn't a spoke, and may cross claims, so a bargain needn't spare it.
  in_use = if rival.is_on_trip { Vec2.zero() } else { @lane_span(rival) }
  if @territories.bargain(neighbor, outward * reach, rival_wants, in_use) {
    @crabs[id].strike_bargain()
    @crabs[neighbor.crab].strike_bargain()
  }
}

// From a crab's burrow to the far end of its lane.
pub fn Colony.lane_span(self, crab: Crab) -> Vec2 {
  crab.spoke.outward * crab.spoke.distance_of(max(@beach.lanes[crab.id].cells.size - 1, 0))
}

// ## For the picture

// The shaders' clock. It starts over each hour, so that an F32 can tell one frame from the next.
pub fn Colony.time(self) -> F32 { F32(@seconds_lived % 3600.0) }

pub fn Colony.take_marks(edit self) -> List<Mark> { @imprints.take_marks() }

// A ball for each pellet that's on the beach. The sand only knows their cells, so these lie in the
// middles of those, and not quite where their marks did.
pub fn Colony.balls(self) -> List<Ball> {
  @beach.sand.patterns.flat_map(pattern => {
    pattern.map(pellet => Ball { at: @land.middle_of(pellet.at), grains: F32(pellet.grains) })
  })
}

// The furrows of every crab that lives near enough for them to touch this one's. That takes in more
// than its neighbors, since a scrape spreads past the end of its spoke.
pub fn Colony.furrows_near(self, id: CrabId) -> List<Furrow> {
  home = @crabs[id].spoke.burrow
  @crabs
    .filter(crab => (crab.spoke.burrow - home).length() < territory.longest_reach * 3)
    .flat_map(crab => @imprints.furrows[crab.id])
}

pub fn Colony.trails(self) -> List<Trail> {
  under_way = @crabs.filter(crab => crab.is_bound_for_site()).map(crab => crab.trail())
  @imprints.old_trails + under_way
}
