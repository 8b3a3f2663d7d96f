part of patchdraw

// A quarter of an ellipse, as seen in a View. Its pixels make a path from (0, b) to (a, 0), on
// which u never falls and v never rises. Every other pixel is either short of the arc or past it.
type Arc { a: Radius, b: Radius } where a >= 1 and b >= 1

// A pixel near an arc, and the error term at its centre, which is small enough there for an Int.
type Spot { u: Radius, v: Radius, error: Term }
type Term = Int where -max_term <= it < max_term

const max_term = 1 << 61

// Returns the error term at a point that's given in half pixels. It's positive if the point is
// outside the curve.
inline fn Arc.error_at(self, half_u: Int, half_v: Int) -> i128 {
  proved require -1 <= half_u <= 2 * max_radius + 1, -1 <= half_v <= 2 * max_radius + 1
  claim result == @error(half_u, half_v)

  square(@b * half_u) + square(@a * half_v) - square(2 * @a * @b)
}

inline fn square(n: Int) -> i128 { i128(n) * n }

// Says whether the curve passes more than half a pixel inside a pixel, along its column and its
// row.
inline fn Arc.is_past(self, u: Int, v: Int) -> Bool {
  proved require 0 <= u <= @a, 0 <= v <= @b
  claim result == @past(u, v)

  @error_at(2 * u, 2 * v - 1) > 0 and @error_at(2 * u - 1, 2 * v) > 0
}

// Says whether the curve passes at least half a pixel outside a pixel, along its column and its
// row.
inline fn Arc.is_short(self, u: Int, v: Int) -> Bool {
  proved require 0 <= u <= @a, 0 <= v <= @b
  claim result == @short(u, v)

  @error_at(2 * u, 2 * v + 1) <= 0 and @error_at(2 * u + 1, 2 * v) <= 0
}

// Returns none if the pixel is too far from the arc.
inline fn Arc.spot_at(self, u: Radius, v: Radius) -> Spot? {
  claim if result is some(spot) { spot.u == u and spot.v == v and @has_spot(spot) }

  // With the offset, testing the range takes no branch on the error's sign.
  raised = try u64.of(@error_at(2 * u, 2 * v) + max_term)
  if raised < 2 * max_term { Spot { u, v, error: Int(raised) - max_term } } else { none }
}

// Returns the error term a few half pixels from a spot, with no need for 128 bits.
inline fn Arc.error_near(self, spot: Spot, du: Int, dv: Int) -> Int {
  proved require @has_spot(spot), -2 <= du <= 2, -2 <= dv <= 2
  claim result == @error(2 * spot.u + du, 2 * spot.v + dv)

  (aa, bb) = (@a * @a, @b * @b)
  spot.error + (4 * du * (bb * spot.u) + du * du * bb + 4 * dv * (aa * spot.v) + dv * dv * aa)
}

// Says whether a point, given in half pixels, is outside the curve.
inline fn Arc.excludes(self, half_u: Int, half_v: Int) -> Bool {
  claim result == (@error(half_u, half_v) > 0)

  square(@b * half_u) + square(@a * half_v) > square(2 * @a * @b)
}
