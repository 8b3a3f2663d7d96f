// Bounds are no larger than they need to be. Each `bounds` itself claims that it's large enough.
part of proved

// Bounds that were too large would give the right pixels, and make every patch slower to redraw.
// These are within any rectangle that holds the shape's ends.
pub proof fn bounds_are_tight(shape: Shape, rect: Rect) {
  claim if shape.has_ends_in(rect) { is_within(shape.bounds(), rect) }
}

// A ring's or a sector's ends are its outer ellipse's tips, even if it doesn't paint them.
pub spec fn Shape.has_ends_in(self, rect: Rect) -> Bool {
  match self {
    :line(line) => holds_ends(rect, line)
    :dashed_line(dashed) => holds_ends(rect, dashed.line)
    :ellipse(ellipse) | :solid_ellipse(ellipse) => holds_tips(rect, ellipse)
    :ring(ring) => holds_tips(rect, ring.outer)
    :sector(sector) => holds_tips(rect, sector.outer)
    :triangle(triangle) => holds_corners(rect, triangle)
  }
}

pub spec fn holds_ends(rect: Rect, line: Line) -> Bool {
  rect.holds(line.x0, line.y0) and rect.holds(line.x1, line.y1)
}

pub spec fn holds_tips(rect: Rect, ellipse: Ellipse) -> Bool {
  (x, y, a, b) = (ellipse.x, ellipse.y, ellipse.x_radius, ellipse.y_radius)
  rect.holds(x - a, y) and rect.holds(x + a, y) and rect.holds(x, y - b) and rect.holds(x, y + b)
}

pub spec fn holds_corners(rect: Rect, triangle: Triangle) -> Bool {
  rect.holds(triangle.x0, triangle.y0)
    and rect.holds(triangle.x1, triangle.y1)
    and rect.holds(triangle.x2, triangle.y2)
}

pub proof fn a_union_is_tight(first: Rect, second: Rect, rect: Rect) {
  require is_within(first, rect), is_within(second, rect)
  claim is_within(first.union(second), rect)
}

// Says whether all of one rectangle's pixels are in another.
pub spec fn is_within(inner: Rect, outer: Rect) -> Bool {
  inner.right <= inner.left
    or inner.bottom <= inner.top
    or (outer.holds(inner.left, inner.top) and outer.holds(inner.right - 1, inner.bottom - 1))
}
