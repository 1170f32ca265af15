// The room that the second crab has after it asks, when the burrows are 50 cells apart.
fn room_after(wanted: Size, neighbor_wants: Size, neighbor_uses: Size) -> Int {
  var border = Border(50)
  _ = border.bargain(:second, Request { wanted, neighbor_wants, neighbor_uses })
  border.room(:second)
}

test room_after {
  35, 12, 0  => 35  // A timid neighbor gives way.
  40, 30, 0  => 30  // Each goes ten cells short.
  30, 40, 0  => 25  // A bolder neighbor gives nothing.
  35, 12, 22 => 28  // The neighbor keeps the spoke that it's on.
  60, 0, 0   => 39  // It always keeps room for a rosette.
  20, 12, 0  => 25  // Asking for less than it has costs the asker nothing.
}
