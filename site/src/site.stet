// A hungry crab's search for somewhere else to live, and for a clear walk there.
import shading { Vec2, vec2 }
import ./beach { Beach, Lane }
import ./homes { Homes, least_gap }
import ./sand { Cell, CrabId }
import ./shapes
import ./shore { Shore }
import ./spoke { Spoke }
import ./territory { longest_reach }

// These are in cells.
const shortest_walk = 20
pub const longest_walk = 80
const burrow_clearance = 4

// A site with this much room on every side is as good as any.
const ample_room: F32 = longest_reach

// One look takes in every fourth cell of every fourth row, so sixteen in a row miss nothing.
const look_spacing = 4

// The lane runs along the spoke, from a crab's burrow to its site.
pub data Walk { spoke: Spoke, lane: Lane }

pub fn Walk.site(self) -> Cell { @lane.cells[@lane.cells.size - 1] }

// What a crab can see from its `home`. `burrows` are those of the others nearby, and `taken` has
// their sites too. Sand that's no higher than `waterline` counts as covered.
pub type Outlook { land: Shore, home: Vec2, burrows: List<Vec2>, taken: List<Vec2>, waterline: F32 }

pub fn Outlook.new(crab: CrabId, homes: Homes, waterline: F32) -> Outlook {
  (land, home) = (homes.land, homes.land.middle_of(homes.burrows[crab]))
  var burrows = List<Vec2>(), sites = List<Vec2>()
  for other, burrow in homes.burrows {
    if other == crab { continue }

    if matters(land.middle_of(burrow), home) { burrows.push(land.middle_of(burrow)) }
    if homes.sites[other] is some(site) and matters(land.middle_of(site), home) {
      sites.push(land.middle_of(site))
    }
  }

  Outlook { land, home, taken: burrows + sites, burrows, waterline }
}

fn matters(rival: Vec2, home: Vec2) -> Bool {
  (rival - home).length() < longest_walk + ample_room * 2
}

// The walk to the roomiest site among the cells that this look takes in.
pub fn Outlook.find_walk(self, look: Size, beach: Beach) -> Walk? {
  claim if result is some(walk) { walk.spoke.leads_from(@home, walk.lane, beach.land) }

  var places = List<(F32, Vec2)>()
  for down in look / look_spacing % look_spacing - longest_walk..=longest_walk by look_spacing {
    for across in look % look_spacing - longest_walk..=longest_walk by look_spacing {
      at = @home + vec2(F32(across), F32(down))
      if @is_vacant(at) { places.push((@room_at(at), at)) }
    }
  }

  // Of two places with the same room, the nearer comes first.
  places.sort_by(((room, at)) => (-room, (at - @home).length_squared()))
  for (_, at) in places {
    if @walk_to(at, beach) is some(walk) { return walk }
  }

  none
}

// The walk to the middle of a cell, or none if that isn't a site.
pub fn Outlook.walk_to(self, site: Vec2, beach: Beach) -> Walk? {
  claim if result is some(walk) { walk.spoke.leads_from(@home, walk.lane, beach.land) }

  if not @is_vacant(site) or not territory.can_have_burrow(site) or not @is_dry(site) {
    return none
  }

  if @burrows.any(burrow => shapes.to_segment(burrow, @home, site) < burrow_clearance) {
    return none
  }

  spoke = Spoke.toward(@home, site)
  steps = (site - @home).max_abs_component().to_int_clamped()
  lane = try spoke.clear_way(steps, beach)
  for step in 0..steps {
    if not @is_dry(spoke.point(spoke.distance_of(step))) { return none }
  }

  Walk { spoke, lane }
}

// Whether a place is within a walk of home, and far enough from every rival.
fn Outlook.is_vacant(self, at: Vec2) -> Bool {
  shortest_walk * shortest_walk <= (at - @home).length_squared() <= longest_walk * longest_walk
    and @taken.all(rival => (rival - at).length_squared() >= least_gap * least_gap)
    and @land.cell_at(at) is not none
}

fn Outlook.is_dry(self, at: Vec2) -> Bool {
  shore.height(at) > @waterline and shore.pool_depth(at) <= -spoke.pool_clearance
}

// How far it would be from a burrow here to its nearest border, or to the edge of the beach.
fn Outlook.room_at(self, at: Vec2) -> F32 {
  to_edge = at.min(@land.size() - at)
  var room = min(ample_room, min(to_edge.x, to_edge.y))
  for rival in @taken { room = min(room, (rival - at).length() / 2) }
  room
}
