part of patchdraw

// The outline of an upright ellipse, centred on the pixel (x, y).
//
// Wherever the true curve crosses the middle of a column or a row, the nearest pixel there is part
// of it. There's never a tie, since the radii are whole numbers. Unlike the usual midpoint
// algorithm, this rule takes a thin ellipse all the way to its tips. If a radius is 0, it's a line.
pub type Ellipse {
  pub readonly x: Coordinate,
  pub readonly y: Coordinate,
  pub readonly x_radius: Radius,
  pub readonly y_radius: Radius,
}

pub fn Ellipse.new(x: Int, y: Int, x_radius: Int, y_radius: Int) -> Ellipse fails OutOfRange {
  claim succeeds
    == (is_coordinate(x) and is_coordinate(y) and is_radius(x_radius) and is_radius(y_radius))
  claim if succeeds {
    (result.x, result.y, result.x_radius, result.y_radius) == (x, y, x_radius, y_radius)
  } else {
    (fails :coordinate(n) and not is_coordinate(n) and (n == x or n == y))
      or (fails :radius(n) and not is_radius(n) and (n == x_radius or n == y_radius))
  }

  claim never allocates

  Ellipse {
    x: coordinate(x),
    y: coordinate(y),
    x_radius: radius(x_radius),
    y_radius: radius(y_radius),
  }
}

// Says whether a pixel is part of the whole ellipse.
pub spec fn Ellipse.lights(self, x: Int, y: Int) -> Bool {
  opaque
  (a, b) = (@x_radius, @y_radius)
  (u, v) = (max(x - @x, @x - x), max(y - @y, @y - y))
  u <= a and v <= b and (a == 0 or b == 0 or crosses(a, b, u, v) or crosses(b, a, v, u))
}

// Says whether the curve with radii a and b crosses column u within half a pixel of v.
pub spec fn crosses(a: Int, b: Int, u: Int, v: Int) -> Bool {
  excess(a, b, 2 * u, max(2 * v - 1, 0)) <= 0 < excess(a, b, 2 * u, 2 * v + 1)
}

// This is positive if a point, given in half pixels, is outside the curve u²/a² + v²/b² = 1.
pub spec fn excess(a: Int, b: Int, half_u: Int, half_v: Int) -> Int {
  opaque
  b * b * half_u * half_u + a * a * half_v * half_v - 4 * a * a * b * b
}

pub spec fn Ellipse.paints(self, patch: Patch, index: Int) -> Bool {
  patch.covers(index) and @lights(patch.x_at(index), patch.y_at(index))
}

// Returns the smallest rectangle that holds all of the ellipse's pixels, outlined or solid.
pub fn Ellipse.bounds(self) -> Rect {
  claim every x: Int, y: Int {
    if @lights(x, y) or @fills(x, y) { result.holds(x, y) }
  }

  Rect(@x - @x_radius, @y - @y_radius, @x + @x_radius + 1, @y + @y_radius + 1)
}

// How far it is from an ellipse's centre out to a rectangle's outermost columns and rows. One is
// negative if the whole rectangle is on the other side of the centre.
type Distances { to_left: Int, to_right: Int, to_top: Int, to_bottom: Int }

inline fn Ellipse.distances_to(self, rect: Rect) -> Distances {
  Distances {
    to_left: @x - rect.left,
    to_right: rect.right - 1 - @x,
    to_top: @y - rect.top,
    to_bottom: rect.bottom - 1 - @y,
  }
}

// Returns the u and v of the rectangle's nearest corner. On an axis where the rectangle takes in
// the centre, it's 0 or less.
inline fn Distances.nearest(self) -> (Int, Int) {
  (-min(@to_left, @to_right), -min(@to_top, @to_bottom))
}

inline fn Distances.farthest(self) -> (Int, Int) {
  (max(@to_left, @to_right), max(@to_top, @to_bottom))
}

// Paints the ellipse's pixels that are in this patch.
pub inline fn Patch.draw_ellipse(self, edit pixels: [Color], ellipse: Ellipse, color: Color) {
  require pixels.size >= @buffer_size()
  claim never allocates
  claim terminates
  claim is_painted(pixels, old pixels, color, i => ellipse.paints(self, i))

  (near_u, near_v) = ellipse.distances_to(@area).nearest()
  if near_u > ellipse.x_radius or near_v > ellipse.y_radius { return }
  @draw_near_ellipse(edit pixels, ellipse, color)
}

// Draws any ellipse. It's kept apart so that draw_ellipse's callers only inline the test of bounds.
fn Patch.draw_near_ellipse(self, edit pixels: [Color], ellipse: Ellipse, color: Color) {
  proved require pixels.size >= @end_index()
  claim is_painted(pixels, old pixels, color, i => ellipse.paints(self, i))

  proof same_layout(self, @clip(ellipse.bounds()))
  (a, b) = (ellipse.x_radius, ellipse.y_radius)
  if a == 0 or b == 0 { return @clip(ellipse.bounds()).fill(edit pixels, color) }

  arc = Arc { a, b }
  distances = ellipse.distances_to(@area)
  (near_u, near_v) = distances.nearest()
  (far_u, far_v) = distances.farthest()

  proof arc_is_ellipse(arc, ellipse)
  proof corner_rules_out(arc, far_u, far_v)
  proof corner_rules_out(arc, near_u, near_v)

  // A patch of a dial is usually inside its rim, and may be outside it but within its bounds. These
  // test its corners, which are half a pixel beyond the centres of its corner pixels.
  if 0 <= far_u < a and 0 <= far_v < b and not arc.excludes(2 * far_u + 1, 2 * far_v + 1) { return }
  if 0 < near_u <= a and 0 < near_v <= b and arc.excludes(2 * near_u - 1, 2 * near_v - 1) { return }

  if near_u <= -a and near_v <= -b { return @draw_whole(edit pixels, ellipse, color) }

  Distances { to_left, to_right, to_top, to_bottom } = distances
  if to_bottom >= 0 and to_right >= 0 { @draw_quarter(edit pixels, ellipse, false, false, color) }
  if to_bottom >= 0 and to_left > 0 { @draw_quarter(edit pixels, ellipse, true, false, color) }
  if to_top > 0 and to_right >= 0 { @draw_quarter(edit pixels, ellipse, false, true, color) }
  if to_top > 0 and to_left > 0 { @draw_quarter(edit pixels, ellipse, true, true, color) }
}

// Draws an ellipse that's wholly in the patch, with one walk for all four quarters.
fn Patch.draw_whole(self, edit pixels: [Color], ellipse: Ellipse, color: Color) {
  proved require pixels.size >= @end_index(), ellipse.x_radius >= 1, ellipse.y_radius >= 1
  proved require @area.holds(ellipse.x - ellipse.x_radius, ellipse.y - ellipse.y_radius)
  proved require @area.holds(ellipse.x + ellipse.x_radius, ellipse.y + ellipse.y_radius)
  claim is_painted(pixels, old pixels, color, i => ellipse.paints(self, i))

  view = View { x: ellipse.x, y: ellipse.y, flips_x: false, flips_y: false, swaps: false }
  arc = Arc { a: ellipse.x_radius, b: ellipse.y_radius }
  window = Window { u_min: 0, u_max: arc.a, v_min: 0, v_max: arc.b }
  proof arc_is_ellipse(arc, ellipse)
  tip = Spot { u: 0, v: arc.b, error: 0 }
  Quarter { patch: self, arc, view, window, is_mirrored: true }.walk(edit pixels, tip, color)
}

fn Patch.draw_quarter(
  self,
  edit pixels: [Color],
  ellipse: Ellipse,
  flips_x: Bool,
  flips_y: Bool,
  color: Color,
) {
  proved require pixels.size >= @end_index(), ellipse.x_radius >= 1, ellipse.y_radius >= 1
  claim is_painted(pixels, old pixels, color, i => ellipse.paints_in(self, flips_x, flips_y, i))

  view = View { x: ellipse.x, y: ellipse.y, flips_x, flips_y, swaps: false }
  whole = view.window(@area)
  arc = Arc { a: ellipse.x_radius, b: ellipse.y_radius }

  // The centre's column and row belong to the quarters that aren't flipped.
  window = Window {
    u_min: max(whole.u_min, Int(flips_x)),
    u_max: min(whole.u_max, arc.a),
    v_min: max(whole.v_min, Int(flips_y)),
    v_max: min(whole.v_max, arc.b),
  }

  proof arc_is_ellipse(arc, ellipse)
  if window.u_min > window.u_max or window.v_min > window.v_max { return }
  first = arc.entry(window.u_min, window.v_max)
  proof entry_is_first(arc, window.u_min, window.v_max, first.u, first.v)
  if first.u > window.u_max or first.v < window.v_min { return }
  Quarter { patch: self, arc, view, window, is_mirrored: false }.walk(edit pixels, first, color)
}
