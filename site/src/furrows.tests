import shading { vec2 }
import ./colony { Colony }
import ./shapes
import ./trials { inlet, run_for }

test "scrapes that meet make one furrow, and a cell that's stepped over leaves a gap" {
  var furrows = List<Furrow>()
  for column in [4, 5, 7] {
    (from, to) = (vec2(F32(column), 0), vec2(F32(column + 1), 0))
    record(edit furrows, Mark { from, to, pellet: to + 1, grains: 60 })
  }

  expect furrows.map(furrow => (furrow.from.x, furrow.to.x)) == [(4, 6), (7, 8)]
}

test "the furrows hold every scrape and no more, until they're brushed or the tide is high" (
  seed: u8,
) {
  set_time_limit(2m)
  var colony = Colony(inlet, seed)
  run_for(edit colony, 150)
  (marks, before) = (colony.take_marks(), colony.imprints.furrows)
  furrows = before.flat_map(own => own)
  expect 0 < furrows.size * 4 < marks.size
  for mark in marks {
    expect furrows.any(furrow => {
      [mark.from, mark.to].all(end => shapes.to_segment(end, furrow.from, furrow.to) < 0.001)
    })
  }

  scraped = marks.map(mark => (mark.to - mark.from).length()).sum()
  expect (furrows.map(furrow => (furrow.to - furrow.from).length()).sum() - scraped).abs() < 0.1

  colony.brush(0)
  expect colony.imprints.furrows[0].is_empty() and colony.imprints.furrows[1..] == before[1..]
  while colony.tide.stage != :high { colony.step(0.25) }
  expect colony.imprints.furrows.all(own => own.is_empty())
}
