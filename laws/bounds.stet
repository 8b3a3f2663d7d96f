// Bounds are no larger than they need to be. Each `bounds` itself claims that it's large enough.
part of proved

// Bounds that were too large would give the right pixels, and make every patch slower to redraw.
// Each edge of these touches one of the shape's ends or tips.
pub proof fn bounds_are_tight(line: Line, ellipse: Ellipse, rect: Rect) {
  claim if rect.holds(line.x0, line.y0) and rect.holds(line.x1, line.y1) {
    is_within(line.bounds(), rect)
  }

  spec (x, y, a, b) = (ellipse.x, ellipse.y, ellipse.x_radius, ellipse.y_radius)
  spec holds_sides = rect.holds(x - a, y) and rect.holds(x + a, y)
  claim if holds_sides and rect.holds(x, y - b) and rect.holds(x, y + b) {
    is_within(ellipse.bounds(), rect)
  }
}

pub proof fn solid_bounds_are_not_too_large(
  triangle: Triangle,
  ring: Ring,
  sector: Sector,
  rect: Rect,
) {
  spec holds_two = rect.holds(triangle.x0, triangle.y0) and rect.holds(triangle.x1, triangle.y1)
  claim if holds_two and rect.holds(triangle.x2, triangle.y2) { is_within(triangle.bounds(), rect) }
  claim is_within(ring.bounds(), ring.outer.bounds())
  claim is_within(sector.bounds(), sector.outer.bounds())
}

pub proof fn a_union_is_tight(first: Rect, second: Rect, rect: Rect) {
  require is_within(first, rect), is_within(second, rect)
  claim is_within(first.union(second), rect)
}

// Says whether all of one rectangle's pixels are in another.
pub spec fn is_within(inner: Rect, outer: Rect) -> Bool {
  inner.right <= inner.left
    or inner.bottom <= inner.top
    or (outer.holds(inner.left, inner.top) and outer.holds(inner.right - 1, inner.bottom - 1))
}
