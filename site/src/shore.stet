// The lie of the land. Places are measured in cells, with the sea along the top. The crabs and the
// shaders call the same functions here, so they agree about where the water is.
import shading { Vec2, noise, sin, smoothstep, vec2 }
import ./sand { Cell }

pub data Shore { columns: Size, rows: Size } where columns > 0

pub const full_beach = Shore { columns: 3360, rows: 2100 }

// This one is easier on a slow machine.
pub const small_beach = Shore { columns: 960, rows: 600 }

pub fn Shore.size(self) -> Vec2 { vec2(F32(@columns), F32(@rows)) }

pub fn Shore.cell_count(self) -> Size { @columns * @rows }

pub fn Shore.cell_at(self, at: Vec2) -> Cell? {
  (column, row) = (at.x.floor().to_int_clamped(), at.y.floor().to_int_clamped())
  if 0 <= column < @columns and 0 <= row < @rows { row * @columns + column } else { none }
}

pub fn Shore.middle_of(self, cell: Cell) -> Vec2 {
  vec2(F32(cell % @columns), F32(cell / @columns)) + 0.5
}

// Whether two cells lie side by side. Meeting at a corner isn't enough.
pub fn Shore.share_an_edge(self, a: Cell, b: Cell) -> Bool {
  claim result == ((a % @columns - b % @columns).abs() + (a / @columns - b / @columns).abs() == 1)

  (first, last) = (min(a, b), max(a, b))
  last - first == @columns or (last - first == 1 and last % @columns != 0)
}

// The ground rises by about one unit for each row, apart from its sandbars and runnels.
pub fn height(at: Vec2) -> F32 {
  bays = sin(at.x * 0.0043 + 1) * 38 + sin(at.x * 0.0117 + at.y * 0.004) * 14
  bars = sin(at.y * 0.0105 + sin(at.x * 0.0031) * 2.2 + at.x * 0.002) * 70
  at.y - 50 + bays + bars * smoothstep(100, 500, at.y)
}

// The depth of the pools that the tide leaves behind. It's negative on dry sand, where it's roughly
// the distance to the nearest of them.
pub fn pool_depth(at: Vec2) -> F32 {
  along_runnels = vec2(at.x * 0.0028 + 4.9, (height(at) + at.y) * 0.0042).rotate(vec2(0.8, 0.6))
  (noise(along_runnels) + noise(at * 0.017) * 0.16 - 0.9) * 110
}
