// A sand bubbler crab. It works round its burrow like the hand of a clock: out along a spoke, home
// by the same lane, and out again a little farther round. It faces the fresh sand, and kicks each
// pellet behind it, to the side that it has finished with.
import math { tau }
import random { Rng }
import shading { Vec2, mix, saturate, smoothstep }
import ./beach { Beach, Lane, keeps_pellets }
import ./hunger { Hunger }
import ./sand { CrabId }
import ./shore { Shore }
import ./site { Walk }
import ./spoke { Spoke, steps_lead_outward }
import ./territory { Territories, longest_reach }

// A crab keeps to this many directions, so that it can find an old lane again and go farther.
const bearing_count = 120
const bearings_per_look = 8

const shortest_reach = 12
const fewest_mouthfuls = 4
const mouthful_seconds = 0.32
pub const wave_seconds = 1.6
pub const digging_seconds = 3
const seconds_between_looks = 0.5

// A fright adds this much to a crab's nerves, and the worst nerves take this long to wear off.
const fright = 0.45
const calming_seconds = 150

// Speeds are in cells a second.
const walking_speed = 22
const running_speed = 60

pub type Activity =
  | hiding
  | watching
  | walking_out
  | sifting
  | walking_home
  | fleeing
  | moving
  | digging

// What a mouthful leaves to be seen: a scrape between two places, and a pellet beside it.
pub data Mark { from: Vec2, to: Vec2, pellet: Vec2, grains: F32 }

// What a trip leaves to be seen: footprints from a burrow to as far as the crab got. If it settled
// there, it `has_moved_out` of that burrow.
pub data Trail {
  from: Vec2,
  to: Vec2,
  size: F32,
  has_moved_out: Bool = false,
  seconds_since_move: F32 = 0,
}

// `turning` is 1 if the crab works clockwise, and -1 if not. It's `distance` along its spoke, and
// stays home until `pause` has run out. That and `waving` count down in seconds. `emergence` goes
// from 0 underground to 1 on the surface, and `nerves` from 0 for bold to 1 for terrified. It
// `is_on_trip` from setting out for a site until it has settled there or is home again, and its
// spoke is then the walk. It has `dug` there for that many seconds.
pub type Crab {
  pub readonly id: CrabId,
  pub readonly size: F32,
  pub readonly spoke: Spoke,
  pub readonly activity: Activity = :hiding,
  pub readonly distance: F32 = 0,
  pub readonly emergence: F32 = 0,
  pub readonly waving: F32 = 0,
  pub readonly nerves: F32 = 0,
  pub readonly frights: Int = 0,
  pub readonly bargains: Int = 0,
  pub readonly hunger: Hunger = Hunger(),
  pub readonly moves: Int = 0,
  pub readonly is_on_trip: Bool = false,
  pub readonly dug: F32 = 0,
  pub readonly looks: Size = 0,
  turning: Int,
  first_angle: F32,
  bearing: Int = 0,
  pause: F32 = 0,
}
  // A crab only makes a trip while it wants to move, and until then it works no spoke.
  claim if @activity is :moving | :digging { @hunger.wants_to_move() }
  claim if @activity is :walking_out | :sifting | :walking_home { not @hunger.wants_to_move() }
  // It moves at most once from one high tide to the next, and only if it's hungry.
  claim every method except [digest] {
    @hunger.is_hungry == old @hunger.is_hungry
      and @moves - old @moves == Int(@hunger.has_moved) - Int(old @hunger.has_moved)
      and (@moves == old @moves or (@moves > old @moves and @hunger.is_hungry))
  }
  claim every method { @id == old @id }
  claim every method except [settle] { identical(@spoke.burrow, old @spoke.burrow) }

pub fn Crab.new(id: CrabId, burrow: Vec2, edit rng: Rng) -> Crab {
  claim result.id == id and result.activity == :hiding and result.distance == 0

  first_angle = between(0, tau, edit rng)
  size = between(0.7, 1, edit rng)
  turning = if rng.chance(0.5) { 1 } else { -1 }
  Crab { id, size, turning, spoke: Spoke(burrow, first_angle), first_angle }
}

fn between(low: F32, high: F32, edit rng: Rng) -> F32 { mix(low, high, F32(rng.float())) }

pub fn Crab.at(self) -> Vec2 { @spoke.point(@distance) }

pub fn Crab.is_out(self) -> Bool { @activity is not :hiding | :watching }

// A crab with no lane is at its burrow. Any other's lane runs from there along its spoke, and the
// crab is between its two ends.
pub spec fn Crab.holds(self, lane: Lane, land: Shore) -> Bool {
  if lane.cells.is_empty() {
    @distance == 0 and @activity is :hiding | :watching | :fleeing
  } else {
    @is_out()
      and @spoke.runs_over(lane.cells, land)
      and lane.next > 0
      and 0 <= @distance <= @spoke.distance_of(lane.cells.size - 1)
  }
}

// Crabs walk sideways, so this is across the spoke.
pub fn Crab.facing(self) -> Vec2 { @spoke.outward.perpendicular() * F32(@turning) }

// One crab changes no other's lane, and takes no pellet away.
pub spec fn leaves_others_alone(id: CrabId, before: Beach, now: Beach) -> Bool {
  keeps_lanes = now.lanes.size == before.lanes.size
    and every other, lane in before.lanes { other == id or now.lanes[other] == lane }

  now.land == before.land and keeps_lanes and keeps_pellets(before, now)
}

// ## Choosing a spoke

pub fn Crab.wants_spoke(self) -> Bool {
  @activity == :watching and @pause <= 0 and not @hunger.wants_to_move()
}

// How far from home it's willing to go.
pub fn Crab.reach(self) -> F32 {
  mix(longest_reach * @size, shortest_reach, smoothstep(0, 0.8, @nerves))
}

// The spoke that's some bearings round from the next one that it would try.
pub fn Crab.spoke_ahead(self, turns: Int) -> Spoke {
  bearing = ((@bearing + turns) * @turning).floor_mod(bearing_count)
  Spoke(@spoke.burrow, @first_angle + F32(bearing) * tau / bearing_count)
}

// Looks over the next few bearings, and sets out along the best. If none is worth the walk, it
// waits a little and looks farther round.
pub fn Crab.choose_spoke(edit self, edit beach: Beach, claims: Territories, edit rng: Rng) {
  proved require @wants_spoke() and @id < beach.lanes.size and @holds(beach.lanes[@id], beach.land)
  claim @holds(beach.lanes[@id], beach.land) and leaves_others_alone(@id, old beach, beach)

  wanted = @reach() * between(0.8, 1, edit rng)
  var best = Lane {}, best_turns = 0
  for turns in 0..bearings_per_look {
    invariant @spoke_ahead(best_turns).runs_over(best.cells, beach.land)
    invariant best.cells.is_empty() or best.next > 0

    spoke = @spoke_ahead(turns)
    (allowed, _) = claims.limit(@id, spoke.outward, wanted)
    lane = spoke.survey(spoke.dry_length(allowed), beach)

    // A later bearing has to be much better, or fans would be full of gaps.
    if lane.left_to_sift() > best.left_to_sift() * 2 { (best, best_turns) = (lane, turns) }
    if spoke.distance_of(best.left_to_sift()) > wanted / 2 { break }
  }

  if best.left_to_sift() >= fewest_mouthfuls and beach.start_spoke(@id, best) {
    (@spoke, @activity) = (@spoke_ahead(best_turns), :walking_out)
    proof steps_lead_outward(@spoke, 0, best.cells.size - 1)

    // A nervous crab takes wider turns, so it soon has a ring of short spokes all the way round.
    @bearing += best_turns + mix(5, 11.9, @nerves).to_int_clamped()
  } else {
    @bearing += bearings_per_look
    @pause = between(0.4, 1.2, edit rng)
  }
}

// Both crabs seal a bargain by waving their claws.
pub fn Crab.strike_bargain(edit self) {
  @waving = wave_seconds
  @bargains += 1
}

// ## Moving house

pub fn Crab.is_looking(self) -> Bool { @activity == :watching and @hunger.wants_to_move() }

pub fn Crab.wants_site(self) -> Bool { @is_looking() and @pause <= 0 }

pub fn Crab.is_bound_for_site(self) -> Bool { @activity is :moving | :digging }

pub fn Crab.has_dug(self) -> Bool { @activity == :digging and @dug >= digging_seconds }

// Where someone who's watching it should look.
pub fn Crab.whereabouts(self) -> Vec2 {
  if @is_on_trip { @at() } else { @spoke.burrow }
}

pub fn Crab.trail(self) -> Trail { Trail { from: @spoke.burrow, to: @at(), size: @size } }

pub fn Crab.finish_look(edit self) {
  @looks += 1
  @pause = seconds_between_looks
}

// Takes the whole walk as its lane. Returns false, and stays at home, if the beach refuses that.
pub fn Crab.set_out(edit self, walk: Walk, edit beach: Beach) -> Bool {
  proved require @is_looking() and @id < beach.lanes.size and @holds(beach.lanes[@id], beach.land)
  proved require walk.spoke.leads_from(@spoke.burrow, walk.lane, beach.land)
  claim @holds(beach.lanes[@id], beach.land) and leaves_others_alone(@id, old beach, beach)
  claim identical(beach.sand, old beach.sand)
  claim result == @is_bound_for_site() and if result { beach.lanes[@id] == walk.lane }

  if not beach.hold(@id, walk.lane) { return false }
  (@spoke, @activity, @is_on_trip) = (walk.spoke, :moving, true)
  proof steps_lead_outward(@spoke, 0, walk.lane.cells.size - 1)
  true
}

pub fn Crab.settle(edit self, burrow: Vec2, edit beach: Beach) {
  proved require @has_dug() and @id < beach.lanes.size
  claim @holds(beach.lanes[@id], beach.land) and leaves_others_alone(@id, old beach, beach)
  claim identical(beach.sand, old beach.sand) and identical(@spoke.burrow, burrow)

  // It keeps its nerves and its counts.
  claim identical(@nerves, old @nerves) and @frights == old @frights and @bargains == old @bargains
  claim @moves == old @moves + 1

  beach.release(@id)
  (@spoke, @distance) = (Spoke { ..@spoke, burrow }, 0)
  (@activity, @is_on_trip, @pause) = (:watching, false, seconds_between_looks)
  @hunger.finish_move()
  @moves += 1
}

// ## Working

pub fn Crab.step(edit self, seconds: F32, edit beach: Beach, edit rng: Rng) -> Mark? {
  proved require @id < beach.lanes.size and @holds(beach.lanes[@id], beach.land)
  claim @holds(beach.lanes[@id], beach.land) and leaves_others_alone(@id, old beach, beach)

  // The lane stays as it is until the crab is back at its burrow.
  claim @distance == 0
    or (beach.lanes[@id].cells == old beach.lanes[@id].cells
      and beach.lanes[@id].corners == old beach.lanes[@id].corners)

  @pass_time(seconds)
  match @activity {
    :hiding => if @pause <= 0 {
      (@activity, @pause) = (:watching, between(0.6, 1.4, edit rng))
    }
    :watching => if @is_looking() { @hunger.look_for(seconds) }
    :walking_out => {
      start = @spoke.distance_of(beach.lanes[@id].next - 1)
      proof steps_lead_outward(@spoke, beach.lanes[@id].next - 1, beach.lanes[@id].cells.size - 1)
      if @move_to(start, walking_speed * seconds) { @activity = :sifting }
    }
    :sifting => {
      (next, last) = (beach.lanes[@id].next, beach.lanes[@id].cells.size - 1)
      _ = @move_to(@spoke.distance_of(last), @spoke.stride * seconds / mouthful_seconds)
      if @distance >= @spoke.distance_of(next) { return @sift(edit beach, edit rng) }
    }
    :walking_home => if @move_to(0, walking_speed * seconds) {
      beach.release(@id)
      (@activity, @pause) = (:watching, between(0.1, 0.7, edit rng))
    }
    :fleeing => if @move_to(0, running_speed * seconds) {
      beach.release(@id)
      (@activity, @is_on_trip) = (:hiding, false)
    }
    :moving => {
      site = @spoke.distance_of(beach.lanes[@id].cells.size - 1)
      if @move_to(site, walking_speed * seconds) { (@activity, @dug) = (:digging, 0) }
    }
    :digging => @dug += seconds
  }

  none
}

fn Crab.pass_time(edit self, seconds: F32) {
  @pause = max(@pause - seconds, 0)
  if @activity != :hiding { @nerves = max(@nerves - seconds / calming_seconds, 0) }
  @waving = max(@waving - seconds, 0)
  @emergence =
    saturate(@emergence + if @activity == :hiding { seconds * -6 } else { seconds * 1.7 })
}

// Goes along the spoke by at most `length`, and returns whether it has arrived.
fn Crab.move_to(edit self, goal: F32, length: F32) -> Bool {
  require length >= 0
  claim if old @distance <= goal { old @distance <= @distance <= goal }
  claim if goal <= old @distance { goal <= @distance <= old @distance }

  if @distance == goal { return true }

  @distance = goal.clamp(@distance - length, @distance + length)
  @distance == goal
}

fn Crab.sift(edit self, edit beach: Beach, edit rng: Rng) -> Mark? {
  proved require @activity == :sifting

  mark = @roll_pellet(edit beach, edit rng)
  if mark is none { beach.skip(@id) } else { @hunger.eat() }
  if beach.lanes[@id].is_finished() { @activity = :walking_home }
  mark
}

// Kicks the pellet a little harder each time that the place where it would land is taken.
fn Crab.roll_pellet(self, edit beach: Beach, edit rng: Rng) -> Mark? {
  distance = @spoke.distance_of(beach.lanes[@id].next)
  (from, to) = (@spoke.point(distance - @spoke.stride), @spoke.point(distance))
  grains = (@size * between(60, 170, edit rng)).to_int_clamped()
  for kick in 0..3 {
    pellet = to - @facing() * (between(1.1, 1.5 + distance * 0.05, edit rng) + F32(kick) * 0.7)
    if beach.land.cell_at(pellet) is some(cell) and beach.sift(@id, cell, grains) {
      return Mark { from, to, pellet, grains: F32(grains) }
    }
  }

  none
}

// ## Danger

// A crab that's already running home, or underground, only stays down for longer.
pub fn Crab.startle(edit self) {
  if @activity is not :hiding | :fleeing {
    @nerves = min(@nerves + fright, 1)
    @frights += 1
  }

  @take_cover(1.5 + shading.random(@id + @frights) * 2)
}

// A crab comes up from the tide a little wary. Some sleep in, unless they're hungry, so new
// patterns go on appearing long after the water has left.
pub fn Crab.sit_out_tide(edit self) {
  @nerves = max(@nerves, 0.25)
  @take_cover(3 + if @hunger.is_hungry { 0 } else { shading.random(@id).powi(3) * 90 })
}

// At high tide a crab finds out whether it's hungry, and its sleep is timed afresh.
pub fn Crab.digest(edit self, median_meal: Int) {
  @take_cover(0)
  (@hunger, @pause) = (@hunger.after_tide(median_meal), 0)
}

// Runs home, and stays there until at least this long from now.
fn Crab.take_cover(edit self, seconds: F32) {
  if @is_bound_for_site() { @hunger.fail_trip() }
  if @activity != :hiding { @activity = :fleeing }
  @pause = max(@pause, seconds)
}
