// Works out where an arc's path enters a window.
part of patchdraw

// Returns the path's first pixel with u >= u_min and v <= v_max. Floats only propose a pixel, and
// the error terms around it decide. So a float that rounds the wrong way only costs time.
inline fn Arc.entry(self, u_min: Radius, v_max: Radius) -> Spot {
  proved require u_min <= @a, v_max <= @b
  claim @has_spot(result), @enters_at(u_min, v_max, result.u, result.v)

  // If the corner (u_min, v_max) is outside the curve, the path comes in through the column u_min,
  // and otherwise through the row v_max. A pixel of the path is the first if it's at the corner, or
  // if its neighbour toward the corner is off the path.
  (across, down, whole) = (F64(@b * u_min), F64(@a * v_max), F64(@a * @b))
  if across * across + down * down > whole * whole {
    v = @rough_column_end(u_min)
    if @spot_at(u_min, min(v, v_max)) is some(spot) and @is_on_path(spot) {
      if spot.v == v_max or @is_past_near(spot, 0, 1) { return spot }
    }
  } else {
    u = @turned().rough_column_start(v_max)
    if @spot_at(max(u, u_min), v_max) is some(spot) and @is_on_path(spot) {
      if spot.u == u_min or @is_short_near(spot, -1, 0) { return spot }
    }
  }

  (u, v) = @exact_entry(u_min, v_max)
  proof path_is_in_bounds(self, u, v)
  proof error_is_small(self, u, v)
  error = Term(@error_at(2 * u, 2 * v))
  Spot { u, v, error }
}

// Says whether a spot is neither past the arc nor short of it.
inline fn Arc.is_on_path(self, spot: Spot) -> Bool {
  proved require @has_spot(spot)
  claim result == @lights(spot.u, spot.v)

  not @is_past_near(spot, 0, 0) and not @is_short_near(spot, 0, 0)
}

// Finds the entry with whole numbers alone, which takes several times as long.
fn Arc.exact_entry(self, u_min: Int, v_max: Int) -> (Int, Int) {
  proved require 0 <= u_min <= @a, 0 <= v_max <= @b
  claim @enters_at(u_min, v_max, result.0, result.1)

  if @is_past(u_min, v_max) {
    (u_min, @column_end(u_min))
  } else if @is_short(u_min, v_max) {
    proof turning_swaps_axes(self, @turned())
    (@turned().column_start(v_max), v_max)
  } else {
    (u_min, v_max)
  }
}
