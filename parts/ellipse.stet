part of patchdraw

// The outline of an upright ellipse, centred on the pixel (x, y).
//
// Wherever the true curve crosses the middle of a column or a row, the nearest pixel there is part
// of it. There's never a tie, since the radii are whole numbers. Unlike the usual midpoint
// algorithm, this rule takes a thin ellipse all the way to its tips. If a radius is 0, it's a line.
pub type Ellipse {
  pub readonly x: Coordinate,
  pub readonly y: Coordinate,
  pub readonly x_radius: Radius,
  pub readonly y_radius: Radius,
}

pub fn Ellipse.new(x: Int, y: Int, x_radius: Int, y_radius: Int) -> Ellipse fails OutOfRange {
  Ellipse {
    x: coordinate(x),
    y: coordinate(y),
    x_radius: radius(x_radius),
    y_radius: radius(y_radius),
  }
}

// Returns the smallest rectangle that holds all of the ellipse's pixels.
pub fn Ellipse.bounds(self) -> Rect {
  Rect(@x - @x_radius, @y - @y_radius, @x + @x_radius + 1, @y + @y_radius + 1)
}

// Paints the ellipse's pixels that are in this patch.
pub fn Patch.draw_ellipse(self, edit pixels: [Color], ellipse: Ellipse, color: Color) {
  require pixels.size >= @buffer_size()
  claim never allocates

  visible = @clip(ellipse.bounds())
  if visible.area.is_empty() { return }
  if ellipse.x_radius == 0 or ellipse.y_radius == 0 { return visible.fill(edit pixels, color) }

  visible.draw_quarter(edit pixels, ellipse, false, false, color)
  visible.draw_quarter(edit pixels, ellipse, true, false, color)
  visible.draw_quarter(edit pixels, ellipse, false, true, color)
  visible.draw_quarter(edit pixels, ellipse, true, true, color)
}

// The patch has to be inside the ellipse's bounds.
inline fn Patch.draw_quarter(
  self,
  edit pixels: [Color],
  ellipse: Ellipse,
  flips_x: Bool,
  flips_y: Bool,
  color: Color,
) {
  view = View { x: ellipse.x, y: ellipse.y, flips_x, flips_y, swaps: false }
  whole = view.window(@area)

  // The centre's column and row belong to the quarters that aren't flipped.
  window = Window {
    ..whole,
    u_min: max(whole.u_min, Int(flips_x)),
    v_min: max(whole.v_min, Int(flips_y)),
  }

  if window.u_min > window.u_max or window.v_min > window.v_max { return }
  arc = Arc { a: ellipse.x_radius, b: ellipse.y_radius }
  if arc.is_past(window.u_min, window.v_min) or arc.is_short(window.u_max, window.v_max) { return }
  @walk_arc(edit pixels, view, window, arc, color)
}

// A quarter of an ellipse, as seen in a View. Its pixels make a path from (0, b) to (a, 0), on
// which u never falls and v never rises. Every other pixel is either short of the arc or past it.
type Arc { a: Radius, b: Radius } where a >= 1 and b >= 1

// Returns the error term at a point that's given in half pixels. It's positive if the point is
// outside the curve.
inline fn Arc.error_at(self, half_u: Int, half_v: Int) -> i128 {
  square(@b * half_u) + square(@a * half_v) - square(2 * @a * @b)
}

inline fn square(n: Int) -> i128 { i128(n) * n }

// Says whether the curve passes more than half a pixel inside a pixel, along its column and its
// row.
inline fn Arc.is_past(self, u: Int, v: Int) -> Bool {
  @error_at(2 * u, 2 * v - 1) > 0 and @error_at(2 * u - 1, 2 * v) > 0
}

// Says whether the curve passes at least half a pixel outside a pixel, along its column and its
// row.
inline fn Arc.is_short(self, u: Int, v: Int) -> Bool {
  @error_at(2 * u, 2 * v + 1) <= 0 and @error_at(2 * u + 1, 2 * v) <= 0
}

// Returns the curve's v at the given u, rounded down. Both are in half pixels.
fn Arc.height(self, half_u: Int) -> Int {
  room = 4 * @a * @a - half_u * half_u
  Int(i128(@b * @b) * room / (@a * @a)).isqrt()
}

// Returns the path's first pixel with u >= u_min and v <= v_max.
fn Arc.entry(self, u_min: Int, v_max: Int) -> (Int, Int) {
  if @is_past(u_min, v_max) {
    // It comes in through the column u_min, at the last pixel that isn't past the arc.
    (u_min, max((@height(2 * u_min) + 1) / 2, @height(2 * u_min - 1) / 2))
  } else if @is_short(u_min, v_max) {
    // It comes in through the row v_max, at the first pixel that isn't short of the arc.
    turned = Arc { a: @b, b: @a }
    (min(turned.height(2 * v_max + 1) / 2 + 1, (turned.height(2 * v_max) + 1) / 2), v_max)
  } else {
    (u_min, v_max)
  }
}

fn Patch.walk_arc(self, edit pixels: [Color], view: View, window: Window, arc: Arc, color: Color) {
  (first_u, first_v) = arc.entry(window.u_min, window.v_max)
  (aa, bb) = (arc.a * arc.a, arc.b * arc.b)
  (u_step, v_step) = @steps_in(view)
  var u = first_u, v = first_v, at = @index_in(view, u, v)

  // The error term is kept for the corner that the pixel shares with the three that could be next.
  // Half a pixel back from there, it's lower by u_slope along u, and higher by v_slope along v.
  var error = Int(arc.error_at(2 * u + 1, 2 * v - 1))
  var u_slope = bb * (4 * u + 1), v_slope = aa * (4 * v - 1)
  while u <= window.u_max and v >= window.v_min {
    pixels[at] = color

    // The path takes (u + 1, v) unless that's past the arc, or (u, v - 1) unless that's short of
    // it, or else the diagonal.
    moves_v = error + min(u_slope + 2 * bb, v_slope) > 0
    moves_u = not moves_v or error <= min(u_slope, v_slope - 2 * aa)
    if moves_u {
      u += 1
      at += u_step
      error += 2 * u_slope + 6 * bb
      u_slope += 4 * bb
    }

    if moves_v {
      v -= 1
      at -= v_step
      error -= 2 * v_slope - 6 * aa
      v_slope -= 4 * aa
    }
  }
}
