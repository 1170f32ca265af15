import shading { vec2 }

const plot = Shore { columns: 100, rows: 100 }
const home = vec2(50.5, 50.5)

// One crab with a beach to itself.
type Hermit { crab: Crab, beach: Beach, rng: Rng, marks: List<Mark> = [] }

fn Hermit.new(seed: u8) -> Hermit {
  var rng = random.new(seed)
  crab = Crab(0, home, edit rng)
  Hermit { crab, beach: Beach(plot, 1), rng }
}

fn Hermit.run_for(edit self, seconds: Int) {
  claims = Territories([home])
  for _ in 0..seconds * 20 {
    if @crab.wants_spoke() { @crab.choose_spoke(edit @beach, claims, edit @rng) }
    if @crab.step(0.05, edit @beach, edit @rng) is some(mark) { @marks.push(mark) }
  }
}

test "a crab works outward, and leaves each pellet where its mark says" (seed: u8) {
  var hermit = Hermit(seed)
  hermit.run_for(30)
  pattern = hermit.beach.sand.patterns[0]
  expect pattern.size == hermit.marks.size > 40
  for index, mark in hermit.marks {
    expect (mark.to - home).length() > (mark.from - home).length()
    expect plot.cell_at(mark.to) == pattern[index].from
    expect plot.cell_at(mark.pellet) == pattern[index].at
  }
}

test "a crab that's out has a lane from its burrow to where it stands" (seed: u8) {
  var hermit = Hermit(seed)
  for _ in 0..40 {
    hermit.run_for(1)
    crab = hermit.crab
    if crab.distance == 0 { continue }
    for step in 0..=(crab.distance / crab.spoke.stride).round().to_int_clamped() {
      expect plot.cell_at(crab.spoke.point(crab.spoke.distance_of(step)))
        == hermit.beach.lanes[0].cells[step]
    }
  }
}

test "a crab that takes cover is home within a second, and comes out again later" {
  var hermit = Hermit(1)
  hermit.run_for(6)
  expect hermit.crab.distance > 10

  hermit.crab.take_cover(5)
  hermit.run_for(1)
  expect hermit.crab.activity == :hiding and hermit.beach.lanes[0].cells.is_empty()
  hermit.run_for(3)
  expect hermit.crab.activity == :hiding
  hermit.run_for(4)
  expect hermit.crab.activity == :sifting
}

test "a crab that would sleep in doesn't when it's hungry, and does again once it has been fed" {
  var rng = random.new(1), beach = Beach(plot, 100)
  sleeper = List.filled_by(100, id => id).first_where(id => shading.random(id) > 0.9)
    else panic("nobody sleeps in")
  var crab = Crab(sleeper, home, edit rng)
  for (median_meal, is_up) in [(0, false), (100, true), (0, false)] {
    crab.sit_out_tide()
    crab.digest(median_meal)
    crab.sit_out_tide()
    for _ in 0..13 { _ = crab.step(0.25, edit beach, edit rng) }
    expect (crab.activity == :watching) == is_up
  }
}
