// Just where each crab has scraped the sand, which the sand itself only knows by the cell. The
// picture needs that to draw a scrape again. There may be a million scrapes, so each unbroken run
// of them along a spoke is kept as one furrow.
import shading { Vec2 }
import ./crab { Mark }

// One scrape starts where the last ended, to within the rounding of this many cells.
const seam = 0.01

pub data Furrow { from: Vec2, to: Vec2 }

// Adds a mark's scrape to the furrows of the crab that made it.
pub fn record(edit furrows: List<Furrow>, mark: Mark) {
  if furrows.last() is some(last) and (last.to - mark.from).length() < seam {
    furrows[furrows.size - 1].to = mark.to
  } else {
    furrows.push(Furrow { from: mark.from, to: mark.to })
  }
}
