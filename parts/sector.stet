part of patchdraw

// The part of a solid ellipse or a ring that's swept clockwise, as seen on the screen, from one
// direction to another. It includes the first and leaves out the second, so it's empty if they
// point the same way. The centre pixel counts as lying in the direction (1, 0).
pub type Sector {
  pub readonly outer: Ellipse,
  pub readonly hole: Ellipse?,
  pub readonly from: Direction,
  pub readonly to: Direction,
}

// Each direction is (across, down).
pub fn Sector.of_ellipse(ellipse: Ellipse, from: (Int, Int), to: (Int, Int)) -> Sector
    fails OutOfRange {
  claim succeeds == (is_direction(from) and is_direction(to))
  claim if succeeds {
    result.outer == ellipse and result.hole is none and result.runs(from, to)
  } else {
    fails refusal and (refusal.is_about(from) or refusal.is_about(to))
  }

  claim never allocates

  Sector { outer: ellipse, hole: none, from: direction(from), to: direction(to) }
}

pub fn Sector.of_ring(ring: Ring, from: (Int, Int), to: (Int, Int)) -> Sector fails OutOfRange {
  claim succeeds == (is_direction(from) and is_direction(to))
  claim if succeeds {
    result.outer == ring.outer and result.hole == ring.hole and result.runs(from, to)
  } else {
    fails refusal and (refusal.is_about(from) or refusal.is_about(to))
  }

  claim never allocates

  Sector { outer: ring.outer, hole: ring.hole, from: direction(from), to: direction(to) }
}

spec fn is_direction(pair: (Int, Int)) -> Bool {
  is_coordinate(pair.0) and is_coordinate(pair.1) and (pair.0 != 0 or pair.1 != 0)
}

spec fn Sector.runs(self, from: (Int, Int), to: (Int, Int)) -> Bool {
  @from.across == from.0 and @from.down == from.1 and @to.across == to.0 and @to.down == to.1
}

// Says whether a refusal names something that's really wrong with a direction.
spec fn OutOfRange.is_about(self, pair: (Int, Int)) -> Bool {
  (self is :coordinate(n) and not is_coordinate(n) and (n == pair.0 or n == pair.1))
    or (self is :no_direction and pair.0 == 0 and pair.1 == 0)
}

// Says whether a pixel is part of the whole sector.
pub spec fn Sector.lights(self, x: Int, y: Int) -> Bool {
  @is_cut_from(x, y) and @sweeps(x - @outer.x, y - @outer.y)
}

// Says whether a pixel is part of the solid ellipse or the ring that the sector was cut from.
pub spec fn Sector.is_cut_from(self, x: Int, y: Int) -> Bool {
  @outer.fills(x, y) and not (@hole is some(hole) and hole.fills(x, y))
}

// Says whether a direction from the centre is in the sweep.
pub spec fn Sector.sweeps(self, across: Int, down: Int) -> Bool {
  opaque
  has_begun = not comes_before(across, down, @from.across, @from.down)
  has_ended = not comes_before(across, down, @to.across, @to.down)
  if @wraps() { has_begun or not has_ended } else { has_begun and not has_ended }
}

// Says whether the sweep gets round to (1, 0), where the turn starts again.
pub spec fn Sector.wraps(self) -> Bool {
  comes_before(@to.across, @to.down, @from.across, @from.down)
}

pub spec fn Sector.paints(self, patch: Patch, index: Int) -> Bool {
  patch.covers(index) and @lights(patch.x_at(index), patch.y_at(index))
}

// Returns the outer ellipse's bounds, however little of it is swept.
pub fn Sector.bounds(self) -> Rect {
  claim every x: Int, y: Int {
    if @lights(x, y) { result.holds(x, y) }
  }

  @outer.bounds()
}

// Paints the sector's pixels that are in this patch.
pub simd fn Patch.draw_sector(self, edit pixels: [Color], sector: Sector, color: Color) {
  require pixels.size >= @buffer_size()
  claim never allocates
  claim terminates
  claim is_painted(pixels, old pixels, color, i => sector.paints(self, i))

  visible = @clip(sector.bounds()).area
  if visible.is_empty() { return }
  if sector.hole is some(hole) and hole.encloses(visible) { return }

  for y in visible.top..visible.bottom {
    invariant is_painted(pixels, old pixels, color, i => sector.paints(self, i) and @y_at(i) < y)

    @fill_sector_row(edit pixels, y, sector, color)
  }
}

inline fn Patch.fill_sector_row(
  self,
  edit pixels: [Color],
  y: Coordinate,
  sector: Sector,
  color: Color,
) {
  proved require pixels.size >= @end_index(), @area.top <= y < @area.bottom
  require -max_radius <= y - sector.outer.y <= max_radius
  claim is_painted(pixels, old pixels, color, i => sector.paints(self, i) and @y_at(i) == y)

  span = sector.outer.row(y)
  hole_span = if sector.hole is some(hole) { hole.row(y) } else { no_columns }

  from = sector.outer.x + sector.from.cut(y - sector.outer.y)
  to = sector.outer.x + sector.to.cut(y - sector.outer.y)
  (left, right) = (min(from, to), max(from, to))
  proof cuts_give_sweep(sector, y, from, to)

  // The sweep is what's between the two cuts, unless it goes on past the end of the turn.
  if sector.to.is_before(sector.from) {
    @fill_around(edit pixels, y, span.before(left), hole_span, color)
    @fill_around(edit pixels, y, span.from(right), hole_span, color)
  } else {
    @fill_around(edit pixels, y, span.from(left).before(right), hole_span, color)
  }
}
