// The shapes that crabs leave, measured from where their pellets lie.
import math { tau }
import shading { Vec2 }
import ./colony { Colony }
import ./shore
import ./trials { cove, frighten_all, run_for }

const wedge_count = 8

// Some rules are about most crabs. One that's hemmed in by its neighbors and the beach's edge soon
// works all the way round, and a fright can cut a spoke short and leave a notch in a rosette.
test "an undisturbed crab makes a fan, which is broad, in one piece and open on one side" (
  seed: u8,
) {
  set_time_limit(2m)
  fans = shapes_after(70, seed, none)
  expect fans.all(fan => fan.radius() > 16 and fan.wedges_filled() >= 2)
  expect share_of(fans, fan => fan.wedges_filled() < wedge_count) > 0.9
  expect share_of(
    fans,
    fan => fan.radius() > 24 and fan.openings() == 1 and fan.wedges_filled() <= 5,
  ) > 0.6
}

test "a crab that's often startled makes a rosette, which is tight, closed and round" (seed: u8) {
  set_time_limit(2m)
  rosettes = shapes_after(100, seed, 7)

  // A crab's first spoke comes before its first fright, so that one may stick out of two wedges.
  expect rosettes.all(rosette => rosette.outline().count(radius => radius > 16) <= 2)
  expect share_of(rosettes, rosette => rosette.outline().count(radius => 6 < radius < 16) >= 6)
    > 0.7
  expect share_of(rosettes, rosette => rosette.openings() == 0) > 0.5
}

// The mean radius of the patterns, when all the crabs are startled at this interval.
fn pattern_radius(seed: u8, seconds_between_frights: Int?) -> F32 {
  var colony = Colony(cove, seed)
  for second in 0..260 {
    if seconds_between_frights is some(gap) and second % gap == 0 { frighten_all(edit colony) }
    run_for(edit colony, 1)
  }

  expect colony.beach.sand.patterns.all(pattern => pattern.size > 15)
  radii = colony.crabs.map(crab => Shape(colony, crab.id).radius())
  radii.sum() / F32(radii.size)
}

test "crabs that are often startled make tight rosettes, and undisturbed ones broad fans" (
  seed: u8,
) {
  expect pattern_radius(seed, 7) < 16
  expect pattern_radius(seed, none) > 28
}

test "pellets lie in rays from the burrow, in fans and in rosettes" (seed: u8) {
  set_time_limit(2m)
  expect share_of(shapes_after(70, seed, each(none, some(7))), shape => shape.rayedness() > 0.45)
    > 0.9
}

// The gulls catch fewer crabs in longer steps than these, so fewer go hungry.
test "on the full beach, crabs move in each tide but the first, and each gull still leaves rosettes" {
  set_time_limit(10m)
  var colony = Colony(shore.full_beach, 1)
  for tide in 1..=5 {
    hungry = colony.crabs.count(crab => crab.hunger.is_hungry)
    moves_before = colony.crabs.sum(crab => crab.moves)
    while colony.tide.stage != :flooding {
      colony.step(0.1)
      _ = colony.take_marks()
    }

    if tide == 5 {
      expect rosettes_under_gulls(colony).all(count => count >= 10)
    }

    while colony.tide.stage != :high { colony.step(0.1) }

    moved = colony.crabs.sum(crab => crab.moves) - moves_before
    expect colony.crabs.size == 2023 and moved <= hungry
    expect if tide == 1 { hungry == 0 } else { moved * 2 > hungry }
    if tide == 2 { expect 135 < hungry < 165 }
  }
}

// For each gull, how many closed, tight patterns it flies over in the next twenty seconds.
fn rosettes_under_gulls(colony: Colony) -> List<Int> {
  var later = copy colony, flights = List.filled(3, List<Vec2>())
  for _ in 0..200 {
    later.step(0.1)
    for index, gull in later.gull_shadows() { flights[index].push(gull.at) }
  }

  flights.map(flight => {
    colony.crabs.count(crab => {
      flight.any(at => (at - crab.spoke.burrow).length() < 40)
        and Shape(colony, crab.id).outline().count(radius => 6 < radius < 16) >= 6
    })
  })
}

fn share_of(shapes: [Shape], is_wanted: fn(Shape) -> Bool) -> F32 {
  F32(shapes.count(is_wanted)) / F32(shapes.size)
}

// Where a crab's pellets lie, as seen from its burrow.
type Shape { pellets: List<Vec2> }

fn Shape.new(colony: Colony, id: Int) -> Shape {
  (pattern, burrow) = (colony.beach.sand.patterns[id], colony.crabs[id].spoke.burrow)
  Shape { pellets: pattern.map(pellet => colony.land.middle_of(pellet.at) - burrow) }
}

// Each crab's shape as it was this many seconds after its first pellet. A shadow falls on them all
// at the given interval.
fn shapes_after(seconds: Int, seed: u8, seconds_between_frights: Int?) -> List<Shape> {
  var colony = Colony(cove, seed), shapes = List<Shape>()
  var ages = List.filled(colony.crabs.size, 0)
  for second in 0..270 {
    if seconds_between_frights is some(gap) and second % gap == 0 { frighten_all(edit colony) }
    run_for(edit colony, 1)
    for id, pattern in colony.beach.sand.patterns {
      if not pattern.is_empty() { ages[id] += 1 }
      if ages[id] == seconds { shapes.push(Shape(colony, id)) }
    }
  }

  expect shapes.size == colony.crabs.size
  shapes
}

// How far the pellets reach in each equal wedge round the burrow, which is 0 where there are none.
fn Shape.outline(self) -> List<F32> {
  var radii = List.filled(wedge_count, F32(0))
  for at in @pellets {
    wedge = (at.y.atan2(at.x) / tau * wedge_count).floor().to_int_clamped().floor_mod(wedge_count)
    radii[wedge] = max(radii[wedge], at.length())
  }

  radii
}

fn Shape.radius(self) -> F32 { @outline().max() else 0 }

fn Shape.wedges_filled(self) -> Int { @outline().count(radius => radius > 0) }

// The number of separate gaps in the circle of wedges.
fn Shape.openings(self) -> Int {
  radii = @outline()
  List
    .filled_by(wedge_count, wedge => wedge)
    .count(wedge => radii[wedge] > 0 and radii[(wedge + 1) % wedge_count] == 0)
}

// Of the pairs of pellets that lie near each other, the share that point toward the burrow. It
// would be a third if pellets were scattered at random.
fn Shape.rayedness(self) -> F32 {
  var near = 0, in_line = 0
  for index, at in @pellets {
    for other in @pellets[..index] {
      if (other - at).length_squared() > 5.5 { continue }
      near += 1
      if (other - at).normalize_or_zero().dot(at.normalize_or_zero()).abs() > 0.866 { in_line += 1 }
    }
  }

  F32(in_line) / F32(near)
}
