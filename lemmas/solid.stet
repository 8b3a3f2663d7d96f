// Why a solid ellipse is the pixels that aren't past its arc.
part of patchdraw

// Says whether the pixel that's u columns and v rows from the centre isn't past the outline.
spec fn Ellipse.reaches(self, u: Int, v: Int) -> Bool {
  opaque
  (a, b) = (@x_radius, @y_radius)
  u <= a and v <= b and (a == 0 or b == 0 or not Arc { a, b }.past(u, v))
}

// Says whether (u, v) is the last pixel in its row that isn't past the arc.
spec fn Arc.is_row_end(self, u: Int, v: Int) -> Bool { not @past(u, v) and @past(u + 1, v) }

proof fn row_end_splits_row(arc: Arc, end: Int, v: Int) {
  require end >= 0, v >= 0, arc.is_row_end(end, v)
  claim arc.lights(end, v), end <= arc.a
  claim every u: Int {
    if u >= 0 { arc.past(u, v) == (u > end) }
  } by {
    past_spreads(arc, u, v)
    past_spreads(arc, end + 1, v)
  }

  path_is_in_bounds(arc, end, v)
}

proof fn solid_is_not_past(ellipse: Ellipse, x: Int, y: Int) {
  spec (u, v) = (unsigned(x - ellipse.x), unsigned(y - ellipse.y))
  claim ellipse.fills(x, y) == ellipse.reaches(u, v)

  spec (a, b) = (ellipse.x_radius, ellipse.y_radius)
  if u > a or v > b { return }
  if a == 0 or b == 0 {
    prove ellipse.lights(x, y)
    return
  }

  spec arc = Arc { a, b }
  spec end = arc.exact_row_end(v)
  arc_is_ellipse(arc, ellipse)
  row_end_splits_row(arc, end, v)
  prove ellipse.lights(ellipse.x - end, y) and ellipse.lights(ellipse.x + end, y)
}

proof fn reach_spreads(ellipse: Ellipse, u: Int, v: Int, far_u: Int, far_v: Int) {
  claim if ellipse.reaches(far_u, far_v) and 0 <= u <= far_u and 0 <= v <= far_v {
    ellipse.reaches(u, v)
  }

  if u < 0 or v < 0 or ellipse.x_radius == 0 or ellipse.y_radius == 0 { return }
  past_spreads(Arc { a: ellipse.x_radius, b: ellipse.y_radius }, u, v)
}
