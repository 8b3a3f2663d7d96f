// Works out where an arc's path enters a window.
part of patchdraw

// Returns the path's first pixel with u >= u_min and v <= v_max. Floats only propose a pixel, and
// the error terms around it decide. So a float that rounds the wrong way only costs time.
inline fn Arc.entry(self, u_min: Radius, v_max: Radius) -> Spot {
  proved require u_min <= @a, v_max <= @b
  claim @has_spot(result), @enters_at(u_min, v_max, result.u, result.v)

  (across, down, whole) = (F64(@b * u_min), F64(@a * v_max), F64(@a * @b))
  if across * across + down * down > whole * whole {
    v = max(@rough_height(2 * u_min) + 1, @rough_height(2 * u_min - 1)) >> 1
    if @spot_at(u_min, min(v, v_max)) is some(spot) and @is_on_path(spot) {
      if spot.v == v_max or min(@error_near(spot, 0, 1), @error_near(spot, -1, 2)) > 0 {
        return spot
      }
    }
  } else {
    turned = Arc { a: @b, b: @a }
    u = min(turned.rough_height(2 * v_max + 1) + 2, turned.rough_height(2 * v_max) + 1) >> 1
    if @spot_at(max(u, u_min), v_max) is some(spot) and @is_on_path(spot) {
      if spot.u == u_min or max(@error_near(spot, -2, 1), @error_near(spot, -1, 0)) <= 0 {
        return spot
      }
    }
  }

  (u, v) = @exact_entry(u_min, v_max)
  proof path_is_in_bounds(self, u, v)
  proof error_is_small(self, u, v)
  error = Term(@error_at(2 * u, 2 * v))
  Spot { u, v, error }
}

// Says whether a spot is neither past the arc nor short of it.
inline fn Arc.is_on_path(self, spot: Spot) -> Bool {
  proved require @has_spot(spot)
  claim result == @lights(spot.u, spot.v)

  min(@error_near(spot, 0, -1), @error_near(spot, -1, 0)) <= 0
    and max(@error_near(spot, 0, 1), @error_near(spot, 1, 0)) > 0
}

// Returns what `height` would, unless the curve is within about 10^-10 of a half pixel there.
inline fn Arc.rough_height(self, half_u: Int) -> Int {
  room = 4 * @a * @a - half_u * half_u
  (F64(@b) / F64(@a) * F64(room).sqrt()).to_int_clamped(0, 2 * max_radius)
}

// Finds the entry with whole numbers alone, which takes several times as long.
fn Arc.exact_entry(self, u_min: Int, v_max: Int) -> (Int, Int) {
  proved require 0 <= u_min <= @a, 0 <= v_max <= @b
  claim @enters_at(u_min, v_max, result.0, result.1)

  if @is_past(u_min, v_max) {
    // It comes in through the column u_min, at the last pixel that isn't past the arc.
    (u_min, max((@height(2 * u_min) + 1) / 2, @height(2 * u_min - 1) / 2))
  } else if @is_short(u_min, v_max) {
    // It comes in through the row v_max, at the first pixel that isn't short of the arc.
    turned = Arc { a: @b, b: @a }
    proof turning_swaps_axes(self, turned)
    (min(turned.height(2 * v_max + 1) / 2 + 1, (turned.height(2 * v_max) + 1) / 2), v_max)
  } else {
    (u_min, v_max)
  }
}

// Returns the curve's v at the given u, rounded down. Both are in half pixels.
fn Arc.height(self, half_u: Int) -> Int {
  proved require -2 * @a <= half_u <= 2 * @a
  claim 0 <= result <= 2 * @b
  claim every half_v: Int {
    if half_v >= 0 { (@error(half_u, half_v) <= 0) == (half_v <= result) }
  } by {
    root_is_height(self, half_u, result, half_v)
  }

  room = 4 * @a * @a - half_u * half_u
  Int(i128(@b * @b) * room / (@a * @a)).isqrt()
}
