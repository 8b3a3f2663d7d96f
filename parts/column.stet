// Works out which of a column's pixels are on an arc's path, from the curve's height at the
// column's middle and at its sides. For a row, use the turned arc.
//
// Each answer has a rough twin, which uses floats and is several times as quick, and which its
// caller has to confirm. A shift by 1 turns half pixels into whole ones, and rounds down.
part of patchdraw

// Returns the least v in a column that isn't short of the arc. That needs 2v to be above the height
// at the column's far side, so v >= (height + 2) / 2, or else 2v + 1 to be above the height at its
// middle, so v >= (height + 1) / 2.
inline fn Arc.column_start(self, u: Int) -> Int {
  min(@height(2 * u + 1) + 2, @height(2 * u) + 1) >> 1
}

inline fn Arc.rough_column_start(self, u: Int) -> Int {
  min(@rough_height(2 * u + 1) + 2, @rough_height(2 * u) + 1) >> 1
}

// Returns the greatest v in a column that isn't past the arc. That needs 2v - 1 to be within the
// height at the column's middle, so v <= (height + 1) / 2, or else 2v to be within the height at
// its near side, so v <= height / 2.
inline fn Arc.column_end(self, u: Int) -> Int { max(@height(2 * u) + 1, @height(2 * u - 1)) >> 1 }

inline fn Arc.rough_column_end(self, u: Int) -> Int {
  max(@rough_height(2 * u) + 1, @rough_height(2 * u - 1)) >> 1
}

// Returns the curve's v at the given u, rounded down. Both are in half pixels.
fn Arc.height(self, half_u: Int) -> Int {
  proved require -2 * @a <= half_u <= 2 * @a
  claim 0 <= result <= 2 * @b
  claim every half_v: Int {
    if half_v >= 0 { (@error(half_u, half_v) <= 0) == (half_v <= result) }
  } by {
    root_is_height(self, half_u, result, half_v)
  }

  room = 4 * @a * @a - half_u * half_u
  Int(i128(@b * @b) * room / (@a * @a)).isqrt()
}

// Returns what `height` would, unless the curve is within about 10^-10 of a half pixel there.
inline fn Arc.rough_height(self, half_u: Int) -> Int {
  room = 4 * @a * @a - half_u * half_u
  (F64(@b) / F64(@a) * F64(room).sqrt()).to_int_clamped(0, 2 * max_radius)
}
