part of patchdraw

// Which way something lies from a sector's centre. Its length doesn't matter.
pub type Direction { pub readonly across: Coordinate, pub readonly down: Coordinate }
  where across != 0 or down != 0

fn direction(pair: (Int, Int)) -> Direction fails OutOfRange {
  (across, down) = (coordinate(pair.0), coordinate(pair.1))
  if across == 0 and down == 0 { fail :no_direction }
  Direction { across, down }
}

// Says whether a clockwise turn that starts at (1, 0) reaches this direction before the other.
inline fn Direction.is_before(self, other: Direction) -> Bool {
  if @is_in_first_half() != other.is_in_first_half() { return @is_in_first_half() }
  @across * other.down > @down * other.across
}

inline fn Direction.is_in_first_half(self) -> Bool { @down > 0 or @starts_turn() }

inline fn Direction.starts_turn(self) -> Bool { @down == 0 and @across > 0 }

// Returns the column that splits a row into the pixels that are before this direction and the rest.
// Both are measured from the centre. Above the centre the turn goes to the right, so the pixels
// that are before it are those left of that column. In the other rows, they're the rest.
inline fn Direction.cut(self, row: Int) -> Int {
  require -max_radius <= row <= max_radius

  if row > 0 and @down > 0 { return (row * @across).floor_div(@down) + 1 }
  if row < 0 and @down < 0 { return -(row * @across).floor_div(-@down) }

  // It doesn't cross this row, except at the centre.
  beyond = max_radius + 1
  if row >= 0 and @starts_turn() { return beyond }
  if row == 0 and @down >= 0 { 0 } else { -beyond }
}
