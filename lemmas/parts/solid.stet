// Why a solid ellipse is the pixels that aren't past its arc.
part of patchdraw

// Says whether the pixel that's u columns and v rows from the centre isn't past the outline.
spec fn Ellipse.reaches(self, u: Int, v: Int) -> Bool {
  opaque
  (a, b) = (@x_radius, @y_radius)
  u <= a and v <= b and (a == 0 or b == 0 or not Arc { a, b }.past(u, v))
}

// Says whether (u, v) is the last pixel in its row that isn't past the arc.
spec fn Arc.is_row_end(self, u: Int, v: Int) -> Bool { not @past(u, v) and @past(u + 1, v) }

proof fn row_end_splits_row(arc: Arc, end: Int, v: Int) {
  require end >= 0, v >= 0, arc.is_row_end(end, v)
  claim arc.lights(end, v), end <= arc.a
  claim every u: Int {
    if u >= 0 { arc.past(u, v) == (u > end) }
  } by {
    past_spreads(arc, u, v)
    past_spreads(arc, end + 1, v)
  }

  path_is_in_bounds(arc, end, v)
}

proof fn solid_is_not_past(ellipse: Ellipse, x: Int, y: Int) {
  spec (u, v) = (unsigned(x - ellipse.x), unsigned(y - ellipse.y))
  claim ellipse.fills(x, y) == ellipse.reaches(u, v)

  spec (a, b) = (ellipse.x_radius, ellipse.y_radius)
  if u > a or v > b { return }
  if a == 0 or b == 0 {
    prove ellipse.lights(x, y)
    return
  }

  spec arc = Arc { a, b }
  spec end = arc.exact_row_end(v)
  arc_is_ellipse(arc, ellipse)
  row_end_splits_row(arc, end, v)
  prove ellipse.lights(ellipse.x - end, y) and ellipse.lights(ellipse.x + end, y)
}

proof fn reach_spreads(ellipse: Ellipse, u: Int, v: Int, far_u: Int, far_v: Int) {
  claim if ellipse.reaches(far_u, far_v) and 0 <= u <= far_u and 0 <= v <= far_v {
    ellipse.reaches(u, v)
  }

  if u < 0 or v < 0 or ellipse.x_radius == 0 or ellipse.y_radius == 0 { return }
  past_spreads(Arc { a: ellipse.x_radius, b: ellipse.y_radius }, u, v)
}

proof fn outer_reaches_further(ring: Ring, u: Int, v: Int) {
  require u >= 0, v >= 0
  claim if ring.hole.reaches(u, v) { ring.outer.reaches(u, v) }

  spec (outer, hole) = (ring.outer, ring.hole)
  if outer.x_radius == 0 or outer.y_radius == 0 { return }
  spec large = Arc { a: outer.x_radius, b: outer.y_radius }
  if hole.x_radius == 0 or hole.y_radius == 0 {
    error_grows(large, 0, 2 * v - 1, 0, 2 * large.b)
    error_grows(large, 2 * u - 1, 0, 2 * large.a, 0)
    return
  }

  spec small = Arc { a: hole.x_radius, b: hole.y_radius }
  larger_curve_holds_more(small, large, 2 * u, 2 * v - 1)
  larger_curve_holds_more(small, large, 2 * u - 1, 2 * v)
}

// A point that's inside one curve is inside any whose radii are no smaller.
proof fn larger_curve_holds_more(small: Arc, large: Arc, p: Int, q: Int) {
  require small.a <= large.a, small.b <= large.b
  claim if small.error(p, q) <= 0 { large.error(p, q) <= 0 }

  wider_curve_holds_more(small.a * small.a, large.a * large.a, small.b * small.b, p * p, q * q)
  wider_curve_holds_more(small.b * small.b, large.b * large.b, large.a * large.a, q * q, p * p)
}

// The same for one radius at a time. Each number here is a square.
proof fn wider_curve_holds_more(aa: Int, wider: Int, bb: Int, pp: Int, qq: Int) {
  require 1 <= aa <= wider, bb >= 1, pp >= 0
  claim if bb * pp + aa * qq <= 4 * aa * bb { bb * pp + wider * qq <= 4 * wider * bb }
}
