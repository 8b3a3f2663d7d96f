part of patchdraw

// A quarter of an ellipse, as seen in a View. Its pixels make a path from (0, b) to (a, 0), on
// which u never falls and v never rises. Every other pixel is either short of the arc or past it.
type Arc { a: Radius, b: Radius } where a >= 1 and b >= 1

// A pixel near an arc, and the error term at its centre, which is small enough there for an Int.
type Spot { u: Radius, v: Radius, error: Term }
type Term = Int where -max_term <= it < max_term

const max_term = 1 << 61

// Returns the same arc with u and v swapped, so that what's written for a column serves for a row.
inline fn Arc.turned(self) -> Arc { Arc { a: @b, b: @a } }

// Returns the error term at a point that's given in half pixels. It's positive if the point is
// outside the curve.
inline fn Arc.error_at(self, half_u: Int, half_v: Int) -> i128 {
  proved require is_in_range(half_u, half_v)
  claim result == @error(half_u, half_v)

  (point, curve) = @equation_at(half_u, half_v)
  point - curve
}

// Says whether such a point is outside the curve. Comparing the two sides takes fewer instructions
// than testing their difference.
inline fn Arc.excludes(self, half_u: Int, half_v: Int) -> Bool {
  proved require is_in_range(half_u, half_v)
  claim result == (@error(half_u, half_v) > 0)

  (point, curve) = @equation_at(half_u, half_v)
  point > curve
}

// Returns the two sides of the curve's equation, (b * u)² + (a * v)² = (a * b)², in half pixels.
inline fn Arc.equation_at(self, half_u: Int, half_v: Int) -> (i128, i128) {
  proved require is_in_range(half_u, half_v)

  (square(@b * half_u) + square(@a * half_v), square(2 * @a * @b))
}

// Says whether a point, given in half pixels, is within the largest arc's bounds.
spec fn is_in_range(half_u: Int, half_v: Int) -> Bool {
  -1 <= half_u <= 2 * max_radius + 1 and -1 <= half_v <= 2 * max_radius + 1
}

inline fn square(n: Int) -> i128 { i128(n) * n }

// Says whether the curve passes more than half a pixel inside a pixel, along its column and its
// row.
inline fn Arc.is_past(self, u: Int, v: Int) -> Bool {
  proved require 0 <= u <= @a, 0 <= v <= @b
  claim result == @past(u, v)

  @error_at(2 * u, 2 * v - 1) > 0 and @error_at(2 * u - 1, 2 * v) > 0
}

// Says whether the curve passes at least half a pixel outside a pixel, along its column and its
// row.
inline fn Arc.is_short(self, u: Int, v: Int) -> Bool {
  proved require 0 <= u <= @a, 0 <= v <= @b
  claim result == @short(u, v)

  @error_at(2 * u, 2 * v + 1) <= 0 and @error_at(2 * u + 1, 2 * v) <= 0
}

// Returns none if the pixel is too far from the arc.
inline fn Arc.spot_at(self, u: Radius, v: Radius) -> Spot? {
  claim if result is some(spot) { spot.u == u and spot.v == v and @has_spot(spot) }

  // With the offset, testing the range takes no branch on the error's sign.
  raised = try u64.of(@error_at(2 * u, 2 * v) + max_term)
  if raised < 2 * max_term { Spot { u, v, error: Int(raised) - max_term } } else { none }
}

// Returns the error term a few half pixels from a spot, with no need for 128 bits.
inline fn Arc.error_near(self, spot: Spot, du: Int, dv: Int) -> Int {
  proved require @has_spot(spot), -2 <= du <= 2, -2 <= dv <= 2
  claim result == @error(2 * spot.u + du, 2 * spot.v + dv)

  (aa, bb) = (@a * @a, @b * @b)
  spot.error + (4 * du * (bb * spot.u) + du * du * bb + 4 * dv * (aa * spot.v) + dv * dv * aa)
}

// These are `is_past` and `is_short` for the pixel that's (du, dv) from a spot. They test the same
// two points, but need no 128-bit product, and use min or max so as to take only one branch.
inline fn Arc.is_past_near(self, spot: Spot, du: Int, dv: Int) -> Bool {
  proved require @has_spot(spot), 0 <= du <= 1, 0 <= dv <= 1
  claim result == @past(spot.u + du, spot.v + dv)

  min(@error_near(spot, 2 * du, 2 * dv - 1), @error_near(spot, 2 * du - 1, 2 * dv)) > 0
}

inline fn Arc.is_short_near(self, spot: Spot, du: Int, dv: Int) -> Bool {
  proved require @has_spot(spot), -1 <= du <= 0, -1 <= dv <= 0
  claim result == @short(spot.u + du, spot.v + dv)

  max(@error_near(spot, 2 * du, 2 * dv + 1), @error_near(spot, 2 * du + 1, 2 * dv)) <= 0
}
