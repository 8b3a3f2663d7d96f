part of patchdraw

// Which way something lies from a sector's centre. Its length doesn't matter.
pub type Direction { pub readonly across: Coordinate, pub readonly down: Coordinate }
  where across != 0 or down != 0

fn direction(pair: (Int, Int)) -> Direction fails OutOfRange {
  (across, down) = (coordinate(pair.0), coordinate(pair.1))
  if across == 0 and down == 0 { fail :no_direction }
  Direction { across, down }
}

// Says whether a clockwise turn that starts at (1, 0) reaches one direction before another. The
// first may be the centre, (0, 0), which counts as (1, 0).
pub spec fn comes_before(x: Int, y: Int, other_x: Int, other_y: Int) -> Bool {
  opaque
  across = if x == 0 and y == 0 { 1 } else { x }
  (half, other_half) = (half_turns(across, y), half_turns(other_x, other_y))
  if half == other_half { across * other_y > y * other_x } else { half < other_half }
}

// Returns how many whole half turns there are from (1, 0) to a direction.
pub spec fn half_turns(x: Int, y: Int) -> Int {
  if y > 0 or (y == 0 and x > 0) { 0 } else { 1 }
}

inline fn Direction.is_before(self, other: Direction) -> Bool {
  claim result == comes_before(@across, @down, other.across, other.down)

  if @is_in_first_half() != other.is_in_first_half() { return @is_in_first_half() }
  @across * other.down > @down * other.across
}

inline fn Direction.is_in_first_half(self) -> Bool { @down > 0 or @starts_turn() }

inline fn Direction.starts_turn(self) -> Bool { @down == 0 and @across > 0 }

// Returns the column that splits a row into the pixels that are before this direction and the rest.
// Both are measured from the centre. Above the centre the turn goes to the right, so the pixels
// that are before it are those left of that column. In the other rows, they're the rest.
inline fn Direction.cut(self, row: Int) -> Int {
  require -max_radius <= row <= max_radius
  claim @cuts_at(result, row)

  if row > 0 and @down > 0 { return (row * @across).floor_div(@down) + 1 }
  if row < 0 and @down < 0 { return -(row * @across).floor_div(-@down) }

  // It doesn't cross this row, except at the centre.
  beyond = max_radius + 1
  if row >= 0 and @starts_turn() { return beyond }
  if row == 0 and @down >= 0 { 0 } else { -beyond }
}
