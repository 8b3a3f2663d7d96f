part of patchdraw

// A solid ellipse without the pixels of a second one, its hole. The smallest hole removes one
// pixel, and the largest leaves nothing. A thin ring may have breaks.
pub type Ring { pub readonly outer: Ellipse, pub readonly hole: Ellipse }
  where hole.x == outer.x,
    hole.y == outer.y,
    hole.x_radius <= outer.x_radius,
    hole.y_radius <= outer.y_radius

pub fn Ring.new(outer: Ellipse, hole_x_radius: Int, hole_y_radius: Int) -> Ring fails OutOfRange {
  spec x_fits = 0 <= hole_x_radius <= outer.x_radius
  spec y_fits = 0 <= hole_y_radius <= outer.y_radius
  claim succeeds == (x_fits and y_fits)
  claim if succeeds {
    result.outer == outer
      and (result.hole.x_radius, result.hole.y_radius) == (hole_x_radius, hole_y_radius)
  } else {
    fails :hole_radius(n)
      and ((n == hole_x_radius and not x_fits) or (n == hole_y_radius and not y_fits))
  }

  claim never allocates

  hole = Ellipse {
    ..outer,
    x_radius: hole_radius(hole_x_radius, outer.x_radius),
    y_radius: hole_radius(hole_y_radius, outer.y_radius),
  }

  Ring { outer, hole }
}

fn hole_radius(n: Int, outer: Radius) -> Radius fails OutOfRange {
  if 0 <= n <= outer { n } else { fail :hole_radius(n) }
}

// Says whether a pixel is part of the whole ring.
pub spec fn Ring.lights(self, x: Int, y: Int) -> Bool {
  @outer.fills(x, y) and not @hole.fills(x, y)
}

pub spec fn Ring.paints(self, patch: Patch, index: Int) -> Bool {
  patch.covers(index) and @lights(patch.x_at(index), patch.y_at(index))
}

// Rounding never takes a pixel of the hole outside the outer ellipse. This law is here, and not in
// laws/pieces.stet, which uses it, because its proof needs lemmas that are private to the package.
pub proof fn a_hole_is_inside_its_ring(ring: Ring, x: Int, y: Int) {
  claim if ring.hole.fills(x, y) { ring.outer.fills(x, y) }

  // Each of the two is the pixels that aren't past its outline.
  solid_is_not_past(ring.hole, x, y)
  solid_is_not_past(ring.outer, x, y)
  outer_reaches_further(ring, unsigned(x - ring.outer.x), unsigned(y - ring.outer.y))
}

// Returns the outer ellipse's bounds, however little of it is left.
pub fn Ring.bounds(self) -> Rect {
  claim every x: Int, y: Int {
    if @lights(x, y) { result.holds(x, y) }
  }

  @outer.bounds()
}

// Paints the ring's pixels that are in this patch.
pub simd fn Patch.draw_ring(self, edit pixels: [Color], ring: Ring, color: Color) {
  require pixels.size >= @buffer_size()
  claim never allocates
  claim terminates
  claim is_painted(pixels, old pixels, color, i => ring.paints(self, i))

  visible = @clip(ring.bounds()).area
  if visible.is_empty() or ring.hole.encloses(visible) { return }

  for y in visible.top..visible.bottom {
    invariant is_painted(pixels, old pixels, color, i => ring.paints(self, i) and @y_at(i) < y)

    @fill_around(edit pixels, y, ring.outer.row(y), ring.hole.row(y), color)
  }
}
