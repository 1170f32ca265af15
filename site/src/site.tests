import random
import ./trials { middle }

const land = Shore { columns: 900, rows: 600 }

fn cell_of(at: Vec2) -> Size { land.cell_at(at) else panic("it's off the beach") }

// The first of these burrows is the hungry crab's.
type Street { homes: Homes, beach: Beach, waterline: F32 = 0 }

fn Street.new(burrows: [Vec2]) -> Street {
  var homes = Homes(land)
  for burrow in burrows { homes.add(cell_of(burrow)) }
  Street { homes, beach: Beach(land, 2) }
}

fn Street.outlook(self) -> Outlook { Outlook(0, @homes, @waterline) }

fn Street.has_site(self, column: Int, row: Int) -> Bool {
  @outlook().walk_to(middle(column, row), @beach) is not none
}

fn Street.drop_pellet(edit self, from: Vec2, at: Vec2) {
  expect @beach.start_spoke(1, Lane { cells: [cell_of(from)] }) and @beach.sift(1, cell_of(at), 50)
  @beach.release(1)
}

fn two_crabs() -> Street { Street([middle(500, 400), middle(560, 400)]) }

test "a site is 20 to 80 cells from home, and at least 30 from a neighbor" {
  street = two_crabs()
  expect street.has_site(530, 400) and not street.has_site(531, 400)
  expect street.has_site(480, 400) and not street.has_site(481, 400)
  expect street.has_site(420, 400) and not street.has_site(419, 400)
  expect street.has_site(452, 464) and not street.has_site(451, 464)
}

test "a walk may cross sifted sand, but meets no pellet" {
  var street = two_crabs()
  street.drop_pellet(middle(460, 400), middle(470, 401))
  expect street.has_site(440, 400)
  street.drop_pellet(middle(470, 403), each(middle(470, 400), middle(440, 400)))
  expect not street.has_site(440, 400)
}

test "a walk meets no lane" {
  var street = two_crabs()
  expect street.beach.start_spoke(1, Lane { cells: [cell_of(middle(470, 400))] })
  expect not street.has_site(440, 400) and street.has_site(471, 400)
}

test "a walk may cross a claim, but keeps 4 cells from its burrow" {
  expect Street([middle(500, 400), middle(540, 404)]).has_site(580, 400)
  expect not Street([middle(500, 400), middle(540, 403)]).has_site(580, 400)
}

test "a site is at least 30 cells from one that another crab is heading for, however far its home" {
  var street = Street([middle(500, 400), middle(670, 400)])
  expect street.has_site(561, 400) and street.homes.reserve(1, cell_of(middle(590, 400)))
  expect street.has_site(560, 400) and not street.has_site(561, 400)
}

test "a site is uncovered, on the beach, and as high as first burrows are" {
  var street = two_crabs()
  expect street.has_site(500, 320)
  street.waterline = 300
  expect not street.has_site(500, 320) and street.has_site(500, 340)

  expect Street([middle(30, 400)]).has_site(0, 400)
  expect not Street([middle(30, 400)]).has_site(-1, 400)

  last_row = List
      .filled_by(80, up => 260 - up)
      .last_where(row => shore.height(middle(400, row)) >= 165)
    else panic("it's all too low")
  expect Street([middle(400, 260)]).has_site(400, last_row)
  expect not Street([middle(400, 260)]).has_site(400, last_row - 1)
}

// There's a pool at (660, 330).
test "a site is well clear of any pool, and the walk there doesn't wade through one" {
  var wet_walks = 0, damp_sites = 0
  for column in 560..760 by 10 {
    for row in 250..420 by 10 {
      home = middle(column, row)
      if not territory.can_have_burrow(home) { continue }

      var homes = Homes(land)
      homes.add(cell_of(home))
      for site in [home + vec2(0, 80), home + vec2(48, 64), home + vec2(-80, 0)] {
        deepest =
          List.filled_by(801, k => shore.pool_depth(home.mix(site, F32(k) / 800))).max() else 0
        is_damp = shore.pool_depth(site) > -12
        if not is_damp and deepest < 0 { continue }

        expect Outlook(0, homes, 0).walk_to(site, Beach(land, 1)) is none
        if not is_damp { wet_walks += 1 } else if deepest < -3 { damp_sites += 1 }
      }
    }
  }

  expect wet_walks > 0 and damp_sites > 0
}

test "the walk to any site is an unbroken lane that ends there, with every cell that it passes" {
  set_time_limit(2m)
  street = Street([middle(500, 400)])
  outlook = street.outlook()
  var walks = 0
  for offset in 0..161 * 161 {
    site = middle(420 + offset % 161, 320 + offset / 161)
    Walk { spoke, lane } = outlook.walk_to(site, street.beach) else continue
    expect lane.cells.last() == cell_of(site) and lane.is_finished() and lane.is_unbroken(land)
    for step in 0..lane.cells.size - 1 {
      for part in [0.13, 0.37, 0.63, 0.87] {
        expect lane.has(cell_of(spoke.point((F32(step) + F32(part)) * spoke.stride)))
      }
    }

    walks += 1
  }

  expect walks > 15_000
}

test "a crab prefers a roomy site" (look: u8) {
  street = Street([middle(500, 400), middle(530, 400), middle(500, 440), middle(500, 360)])
  walk = street.outlook().find_walk(look, street.beach) else panic("it found no site")
  site = land.middle_of(walk.site())
  expect street.homes.burrows[1..].all(burrow => (land.middle_of(burrow) - site).length() >= 80)
}

test "sixteen looks find a site if there's any at all" (seed: u8) {
  set_time_limit(2m)
  var rng = random.new(seed), burrows: List<Vec2> = [middle(500, 400)]
  for _ in 0..1500 {
    at = middle(390 + rng.below(220), 290 + rng.below(220))
    if burrows.all(other => (other - at).length() >= 30) { burrows.push(at) }
  }

  street = Street(burrows)
  outlook = street.outlook()
  has_site = any offset in 0..161 * 161 {
    outlook.walk_to(middle(420 + offset % 161, 320 + offset / 161), street.beach) is not none
  }

  expect has_site
    == any look in seed..Int(seed) + 16 { outlook.find_walk(look, street.beach) is not none }
}
