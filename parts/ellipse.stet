part of patchdraw

// The outline of an upright ellipse, centred on the pixel (x, y).
//
// Wherever the true curve crosses the middle of a column or a row, the nearest pixel there is part
// of it. There's never a tie, since the radii are whole numbers. Unlike the usual midpoint
// algorithm, this rule takes a thin ellipse all the way to its tips. If a radius is 0, it's a line.
pub type Ellipse {
  pub readonly x: Coordinate,
  pub readonly y: Coordinate,
  pub readonly x_radius: Radius,
  pub readonly y_radius: Radius,
}

pub fn Ellipse.new(x: Int, y: Int, x_radius: Int, y_radius: Int) -> Ellipse fails OutOfRange {
  spec are_radii = 0 <= x_radius <= max_radius and 0 <= y_radius <= max_radius
  claim succeeds == (is_coordinate(x) and is_coordinate(y) and are_radii)
  claim if succeeds {
    (result.x, result.y, result.x_radius, result.y_radius) == (x, y, x_radius, y_radius)
  }

  Ellipse {
    x: coordinate(x),
    y: coordinate(y),
    x_radius: radius(x_radius),
    y_radius: radius(y_radius),
  }
}

// Says whether a pixel is part of the whole ellipse.
pub spec fn Ellipse.lights(self, x: Int, y: Int) -> Bool {
  opaque
  (a, b) = (@x_radius, @y_radius)
  (u, v) = (max(x - @x, @x - x), max(y - @y, @y - y))
  u <= a and v <= b and (a == 0 or b == 0 or crosses(a, b, u, v) or crosses(b, a, v, u))
}

// Says whether the curve with radii a and b crosses column u within half a pixel of v.
pub spec fn crosses(a: Int, b: Int, u: Int, v: Int) -> Bool {
  excess(a, b, 2 * u, max(2 * v - 1, 0)) <= 0 < excess(a, b, 2 * u, 2 * v + 1)
}

// This is positive if a point, given in half pixels, is outside the curve u²/a² + v²/b² = 1.
pub spec fn excess(a: Int, b: Int, half_u: Int, half_v: Int) -> Int {
  opaque
  b * b * half_u * half_u + a * a * half_v * half_v - 4 * a * a * b * b
}

// Returns the smallest rectangle that holds all of the ellipse's pixels.
pub fn Ellipse.bounds(self) -> Rect {
  claim every x: Int, y: Int {
    if @lights(x, y) { result.holds(x, y) }
  }

  Rect(@x - @x_radius, @y - @y_radius, @x + @x_radius + 1, @y + @y_radius + 1)
}

// Paints the ellipse's pixels that are in this patch.
pub fn Patch.draw_ellipse(self, edit pixels: [Color], ellipse: Ellipse, color: Color) {
  require pixels.size >= @buffer_size()
  claim never allocates
  claim cost.steps() <= 2 * @count(i => @covers(i) and ellipse.lights(@x_at(i), @y_at(i)))
  claim every i in 0..pixels.size {
    pixels[i]
      == if @covers(i) and ellipse.lights(@x_at(i), @y_at(i)) { color } else { (old pixels)[i] }
  }

  visible = @clip(ellipse.bounds())
  proof same_layout(self, visible)
  if visible.area.is_empty() { return }
  if ellipse.x_radius == 0 or ellipse.y_radius == 0 { return visible.fill(edit pixels, color) }

  visible.draw_quarter(edit pixels, ellipse, false, false, color)
  visible.draw_quarter(edit pixels, ellipse, true, false, color)
  visible.draw_quarter(edit pixels, ellipse, false, true, color)
  visible.draw_quarter(edit pixels, ellipse, true, true, color)
}

inline fn Patch.draw_quarter(
  self,
  edit pixels: [Color],
  ellipse: Ellipse,
  flips_x: Bool,
  flips_y: Bool,
  color: Color,
) {
  proved require pixels.size >= @buffer_size(), ellipse.x_radius >= 1, ellipse.y_radius >= 1
  proved require @area.intersection(ellipse.bounds()) == @area, not @area.is_empty()
  claim cost.steps() <= @count(
    i => @covers(i)
      and (@x_at(i) < ellipse.x) == flips_x
      and (@y_at(i) < ellipse.y) == flips_y
      and ellipse.lights(@x_at(i), @y_at(i))
  )
  claim every i in 0..pixels.size {
    is_in_quarter = (@x_at(i) < ellipse.x) == flips_x and (@y_at(i) < ellipse.y) == flips_y
    pixels[i]
      == if @covers(i) and is_in_quarter and ellipse.lights(@x_at(i), @y_at(i)) {
        color
      } else {
        (old pixels)[i]
      }
  }

  view = View { x: ellipse.x, y: ellipse.y, flips_x, flips_y, swaps: false }
  whole = view.window(@area)

  // The centre's column and row belong to the quarters that aren't flipped.
  window = Window {
    ..whole,
    u_min: max(whole.u_min, Int(flips_x)),
    v_min: max(whole.v_min, Int(flips_y)),
  }

  if window.u_min > window.u_max or window.v_min > window.v_max { return }
  arc = Arc { a: ellipse.x_radius, b: ellipse.y_radius }
  prove every x: Int, y: Int {
    if window.holds(view.u_of(x, y), view.v_of(x, y)) {
      ellipse.lights(x, y) == arc.lights(view.u_of(x, y), view.v_of(x, y))
    }
  } by {
    arc_is_curve(arc, view.u_of(x, y), view.v_of(x, y))
  }

  proof past_spreads(arc, window.u_min, window.v_min)
  proof short_spreads(arc, window.u_max, window.v_max)
  if arc.is_past(window.u_min, window.v_min) or arc.is_short(window.u_max, window.v_max) { return }
  @walk_arc(edit pixels, view, window, arc, color)
}

// A quarter of an ellipse, as seen in a View. Its pixels make a path from (0, b) to (a, 0), on
// which u never falls and v never rises. Every other pixel is either short of the arc or past it.
type Arc { a: Radius, b: Radius } where a >= 1 and b >= 1

spec fn Arc.error(self, half_u: Int, half_v: Int) -> Int { excess(@a, @b, half_u, half_v) }

spec fn Arc.past(self, u: Int, v: Int) -> Bool {
  opaque
  @error(2 * u, 2 * v - 1) > 0 and @error(2 * u - 1, 2 * v) > 0
}

spec fn Arc.short(self, u: Int, v: Int) -> Bool {
  opaque
  @error(2 * u, 2 * v + 1) <= 0 and @error(2 * u + 1, 2 * v) <= 0
}

spec fn Arc.lights(self, u: Int, v: Int) -> Bool {
  u >= 0 and v >= 0 and not @past(u, v) and not @short(u, v)
}

// Returns the error term at a point that's given in half pixels. It's positive if the point is
// outside the curve.
inline fn Arc.error_at(self, half_u: Int, half_v: Int) -> i128 {
  proved require -1 <= half_u <= 2 * @a + 1, -1 <= half_v <= 2 * @b + 1
  claim result == @error(half_u, half_v)

  square(@b * half_u) + square(@a * half_v) - square(2 * @a * @b)
}

inline fn square(n: Int) -> i128 { i128(n) * n }

// Says whether the curve passes more than half a pixel inside a pixel, along its column and its
// row.
inline fn Arc.is_past(self, u: Int, v: Int) -> Bool {
  proved require 0 <= u <= @a, 0 <= v <= @b
  claim result == @past(u, v)

  @error_at(2 * u, 2 * v - 1) > 0 and @error_at(2 * u - 1, 2 * v) > 0
}

// Says whether the curve passes at least half a pixel outside a pixel, along its column and its
// row.
inline fn Arc.is_short(self, u: Int, v: Int) -> Bool {
  proved require 0 <= u <= @a, 0 <= v <= @b
  claim result == @short(u, v)

  @error_at(2 * u, 2 * v + 1) <= 0 and @error_at(2 * u + 1, 2 * v) <= 0
}

// Returns the curve's v at the given u, rounded down. Both are in half pixels.
fn Arc.height(self, half_u: Int) -> Int {
  proved require -2 * @a <= half_u <= 2 * @a
  claim 0 <= result <= 2 * @b
  claim every half_v: Int {
    if half_v >= 0 { (@error(half_u, half_v) <= 0) == (half_v <= result) }
  } by {
    root_is_height(self, half_u, result, half_v)
  }

  room = 4 * @a * @a - half_u * half_u
  proof room_is_in_range(self, half_u)
  square_root(Int(i128(@b * @b) * room / (@a * @a)))
}

// Returns the square root, rounded down. Adding a half keeps the float's root too far from a whole
// number for rounding to matter, so unlike `isqrt` this needs no loop to correct it.
fn square_root(n: Int) -> Int {
  proved require 0 <= n <= 4 * max_radius * max_radius
  claim 0 <= result <= 2 * max_radius, result * result <= n < (result + 1) * (result + 1)

  (F64(n) + 0.5).sqrt().to_int() else never
}

// Returns the path's first pixel with u >= u_min and v <= v_max.
fn Arc.entry(self, u_min: Int, v_max: Int) -> (Int, Int) {
  proved require 0 <= u_min <= @a, 0 <= v_max <= @b
  claim @lights(result.0, result.1), result.0 >= u_min, result.1 <= v_max
  claim result.0 == u_min or @short(result.0 - 1, v_max)
  claim result.1 == v_max or @past(u_min, result.1 + 1)
  claim result.0 == u_min or result.1 == v_max

  proof corner_facts(self, u_min, v_max)
  if @is_past(u_min, v_max) {
    // It comes in through the column u_min, at the last pixel that isn't past the arc.
    v = max((@height(2 * u_min) + 1) / 2, @height(2 * u_min - 1) / 2)
    proof corner_facts(self, u_min, v)
    prove @past(u_min, v + 1)
    prove not @past(u_min, v)
    proof past_spreads(self, u_min, v_max)
    (u_min, v)
  } else if @is_short(u_min, v_max) {
    // It comes in through the row v_max, at the first pixel that isn't short of the arc.
    turned = Arc { a: @b, b: @a }
    proof turning_swaps_axes(self, turned)
    u = min(turned.height(2 * v_max + 1) / 2 + 1, (turned.height(2 * v_max) + 1) / 2)
    prove turned.error(2 * v_max + 1, 2 * u_min) <= 0
      and turned.error(2 * v_max, 2 * u_min + 1) <= 0
    prove u > u_min
    prove turned.error(2 * v_max + 1, 2 * u - 2) <= 0 and turned.error(2 * v_max, 2 * u - 1) <= 0
    prove turned.error(2 * v_max + 1, 2 * u) > 0 or turned.error(2 * v_max, 2 * u + 1) > 0
    (u, v_max)
  } else {
    (u_min, v_max)
  }
}

spec fn Arc.lights_in(self, window: Window, u: Int, v: Int) -> Bool {
  window.holds(u, v) and @lights(u, v)
}

spec fn Arc.u_slope(self, u: Int) -> Int {
  opaque
  @b * @b * (4 * u + 1)
}

spec fn Arc.v_slope(self, v: Int) -> Int {
  opaque
  @a * @a * (4 * v - 1)
}

fn Patch.walk_arc(self, edit pixels: [Color], view: View, window: Window, arc: Arc, color: Color) {
  proved require pixels.size >= @buffer_size()
  proved require 0 <= window.u_min <= window.u_max <= arc.a,
    0 <= window.v_min <= window.v_max <= arc.b
  proved require @shows(view, window.u_min, window.v_min), @shows(view, window.u_max, window.v_max)
  proved require not arc.past(window.u_min, window.v_min), not arc.short(window.u_max, window.v_max)
  claim cost.steps() <= @count(i => arc.lights_in(window, @u_at(view, i), @v_at(view, i)))
  claim every i in 0..pixels.size {
    pixels[i]
      == if arc.lights_in(window, @u_at(view, i), @v_at(view, i)) { color } else { (old pixels)[i] }
  }

  (first_u, first_v) = arc.entry(window.u_min, window.v_max)
  proof past_spreads(arc, window.u_min, first_v + 1)
  proof short_spreads(arc, first_u - 1, window.v_max)
  prove window.holds(first_u, first_v)
  proof error_is_small(arc, first_u, first_v)
  (aa, bb) = (arc.a * arc.a, arc.b * arc.b)
  (u_step, v_step) = @steps_in(view)
  var u = first_u, v = first_v, at = @index_in(view, u, v)

  // The error term is kept for the corner that the pixel shares with the three that could be next.
  // Half a pixel back from there, it's lower by u_slope along u, and higher by v_slope along v.
  var error = Int(arc.error_at(2 * u + 1, 2 * v - 1))
  var u_slope = bb * (4 * u + 1), v_slope = aa * (4 * v - 1)
  while u <= window.u_max and v >= window.v_min {
    invariant u >= window.u_min, v <= window.v_max, if v >= 0 { arc.lights(u, v) }
    invariant at == @place(view, u, v), error == arc.error(2 * u + 1, 2 * v - 1)
    invariant u_slope == arc.u_slope(u), v_slope == arc.v_slope(v)
    invariant every i in 0..pixels.size {
      is_behind = @u_at(view, i) < u or @v_at(view, i) > v
      pixels[i]
        == if arc.lights_in(window, @u_at(view, i), @v_at(view, i)) and is_behind {
          color
        } else {
          (old pixels)[i]
        }
    }

    invariant cost.steps() <= @count(
      i => arc.lights_in(window, @u_at(view, i), @v_at(view, i))
        and (@u_at(view, i) < u or @v_at(view, i) > v)
    )

    proof view_has_one_place(self, view, u, v)
    proof places_are_steps_apart(self, view, u, v)
    proof error_is_small(arc, u, v)
    proof error_steps(arc, u, v)
    proof path_steps(arc, u, v)
    pixels[at] = color

    // The path takes (u + 1, v) unless that's past the arc, or (u, v - 1) unless that's short of
    // it, or else the diagonal.
    moves_v = error + min(u_slope + 2 * bb, v_slope) > 0
    moves_u = not moves_v or error <= min(u_slope, v_slope - 2 * aa)
    prove moves_v == arc.past(u + 1, v), moves_u == (not moves_v or arc.short(u, v - 1))
    spec (next_u, next_v) = (u + Int(moves_u), v - Int(moves_v))
    proof count_differs_at(
      range_list(0, @buffer_size()),
      at,
      i => arc.lights_in(window, @u_at(view, i), @v_at(view, i))
        and (@u_at(view, i) < u or @v_at(view, i) > v),
      i => arc.lights_in(window, @u_at(view, i), @v_at(view, i))
        and (@u_at(view, i) < next_u or @v_at(view, i) > next_v),
    )
    if moves_u {
      u += 1
      at += u_step
      error += 2 * u_slope + 6 * bb
      u_slope += 4 * bb
    }

    if moves_v {
      v -= 1
      at -= v_step
      error -= 2 * v_slope - 6 * aa
      v_slope -= 4 * aa
    }
  }
}
