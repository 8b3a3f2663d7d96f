part of patchdraw

// A quarter of an ellipse, as seen in a View. Its pixels make a path from (0, b) to (a, 0), on
// which u never falls and v never rises. Every other pixel is either short of the arc or past it.
type Arc { a: Radius, b: Radius } where a >= 1 and b >= 1

// Returns the error term at a point that's given in half pixels. It's positive if the point is
// outside the curve.
inline fn Arc.error_at(self, half_u: Int, half_v: Int) -> i128 {
  proved require -1 <= half_u <= 2 * @a + 1, -1 <= half_v <= 2 * @b + 1
  claim result == @error(half_u, half_v)

  square(@b * half_u) + square(@a * half_v) - square(2 * @a * @b)
}

inline fn square(n: Int) -> i128 { i128(n) * n }

// Says whether the curve passes more than half a pixel inside a pixel, along its column and its
// row.
inline fn Arc.is_past(self, u: Int, v: Int) -> Bool {
  proved require 0 <= u <= @a, 0 <= v <= @b
  claim result == @past(u, v)

  @error_at(2 * u, 2 * v - 1) > 0 and @error_at(2 * u - 1, 2 * v) > 0
}

// Says whether the curve passes at least half a pixel outside a pixel, along its column and its
// row.
inline fn Arc.is_short(self, u: Int, v: Int) -> Bool {
  proved require 0 <= u <= @a, 0 <= v <= @b
  claim result == @short(u, v)

  @error_at(2 * u, 2 * v + 1) <= 0 and @error_at(2 * u + 1, 2 * v) <= 0
}

// Returns the curve's v at the given u, rounded down. Both are in half pixels.
fn Arc.height(self, half_u: Int) -> Int {
  proved require -2 * @a <= half_u <= 2 * @a
  claim 0 <= result <= 2 * @b
  claim every half_v: Int {
    if half_v >= 0 { (@error(half_u, half_v) <= 0) == (half_v <= result) }
  } by {
    root_is_height(self, half_u, result, half_v)
  }

  room = 4 * @a * @a - half_u * half_u
  Int(i128(@b * @b) * room / (@a * @a)).isqrt()
}

// Returns the path's first pixel with u >= u_min and v <= v_max.
fn Arc.entry(self, u_min: Int, v_max: Int) -> (Int, Int) {
  proved require 0 <= u_min <= @a, 0 <= v_max <= @b
  claim @lights(result.0, result.1), result.0 >= u_min, result.1 <= v_max
  claim result.0 == u_min or @short(result.0 - 1, v_max)
  claim result.1 == v_max or @past(u_min, result.1 + 1)
  claim result.0 == u_min or result.1 == v_max

  if @is_past(u_min, v_max) {
    // It comes in through the column u_min, at the last pixel that isn't past the arc.
    (u_min, max((@height(2 * u_min) + 1) / 2, @height(2 * u_min - 1) / 2))
  } else if @is_short(u_min, v_max) {
    // It comes in through the row v_max, at the first pixel that isn't short of the arc.
    turned = Arc { a: @b, b: @a }
    proof turning_swaps_axes(self, turned)
    (min(turned.height(2 * v_max + 1) / 2 + 1, (turned.height(2 * v_max) + 1) / 2), v_max)
  } else {
    (u_min, v_max)
  }
}

fn Patch.walk_arc(self, edit pixels: [Color], view: View, window: Window, arc: Arc, color: Color) {
  proved require pixels.size >= @buffer_size()
  proved require 0 <= window.u_min <= window.u_max <= arc.a,
    0 <= window.v_min <= window.v_max <= arc.b
  proved require @shows(view, window.u_min, window.v_min), @shows(view, window.u_max, window.v_max)
  proved require not arc.past(window.u_min, window.v_min), not arc.short(window.u_max, window.v_max)
  claim is_painted(pixels, old pixels, color, i => arc.paints(self, view, window, i))

  (first_u, first_v) = arc.entry(window.u_min, window.v_max)
  proof past_spreads(arc, window.u_min, first_v + 1)
  proof short_spreads(arc, first_u - 1, window.v_max)
  prove window.holds(first_u, first_v)
  proof error_is_small(arc, first_u, first_v)
  (aa, bb) = (arc.a * arc.a, arc.b * arc.b)
  (u_step, v_step) = @steps_in(view)
  var u = first_u, v = first_v, at = @index_in(view, u, v)

  // The error term is kept for the corner that the pixel shares with the three that could be next.
  // Half a pixel back from there, it's lower by u_slope along u, and higher by v_slope along v.
  var error = Int(arc.error_at(2 * u + 1, 2 * v - 1))
  var u_slope = bb * (4 * u + 1), v_slope = aa * (4 * v - 1)
  while u <= window.u_max and v >= window.v_min {
    invariant u >= window.u_min, v <= window.v_max, if v >= 0 { arc.lights(u, v) }
    invariant at == @place(view, u, v), error == arc.error(2 * u + 1, 2 * v - 1)
    invariant u_slope == arc.u_slope(u), v_slope == arc.v_slope(v)
    invariant is_painted(
      pixels,
      old pixels,
      color,
      i => arc.paints_before(self, view, window, u, v, i),
    )
    decreases window.u_max - u + v

    proof view_has_one_place(self, view, u, v)
    proof places_are_steps_apart(self, view, u, v)
    proof error_is_small(arc, u, v)
    proof error_steps(arc, u, v)
    proof path_steps(arc, u, v)

    // No pass is wasted: each paints a visible pixel that the walk hasn't painted yet.
    prove arc.paints(self, view, window, at) and not arc.paints_before(self, view, window, u, v, at)
    pixels[at] = color

    // The path takes (u + 1, v) unless that's past the arc, or (u, v - 1) unless that's short of
    // it, or else the diagonal.
    moves_v = error + min(u_slope + 2 * bb, v_slope) > 0
    moves_u = not moves_v or error <= min(u_slope, v_slope - 2 * aa)
    prove moves_v == arc.past(u + 1, v), moves_u == (not moves_v or arc.short(u, v - 1))
    if moves_u {
      u += 1
      at += u_step
      error += 2 * u_slope + 6 * bb
      u_slope += 4 * bb
    }

    if moves_v {
      v -= 1
      at -= v_step
      error -= 2 * v_slope - 6 * aa
      v_slope -= 4 * aa
    }
  }
}
