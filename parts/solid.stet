// A solid ellipse: in each row, every pixel from the leftmost to the rightmost of the outline.
part of patchdraw

// Says whether a pixel is part of the whole solid ellipse.
pub spec fn Ellipse.fills(self, x: Int, y: Int) -> Bool {
  opaque
  (any left: Int { left <= x and @lights(left, y) })
    and (any right: Int { x <= right and @lights(right, y) })
}

pub spec fn Ellipse.paints_solid(self, patch: Patch, index: Int) -> Bool {
  patch.covers(index) and @fills(patch.x_at(index), patch.y_at(index))
}

// Paints the solid ellipse's pixels that are in this patch. Its bounds are the outline's.
pub simd fn Patch.draw_solid_ellipse(self, edit pixels: [Color], ellipse: Ellipse, color: Color) {
  require pixels.size >= @buffer_size()
  claim never allocates
  claim terminates
  claim is_painted(pixels, old pixels, color, i => ellipse.paints_solid(self, i))

  visible = @clip(ellipse.bounds()).area
  if visible.is_empty() { return }

  // A patch of a dial is usually all face.
  if ellipse.encloses(@area) { return @fill(edit pixels, color) }

  for y in visible.top..visible.bottom {
    invariant is_painted(
      pixels,
      old pixels,
      color,
      i => ellipse.paints_solid(self, i) and @y_at(i) < y,
    )

    @fill_span(edit pixels, y, ellipse.row(y), color)
  }
}

// Says whether the solid ellipse has all of a rectangle. It does if it has the farthest corner.
inline fn Ellipse.encloses(self, rect: Rect) -> Bool {
  proved require rect.has_pixels()
  claim every x: Int, y: Int {
    if result and rect.holds(x, y) { @fills(x, y) }
  } by {
    solid_is_not_past(self, x, y)
    spec far = @distances_to(rect).farthest()
    reach_spreads(self, unsigned(x - @x), unsigned(y - @y), far.0, far.1)
  }

  (a, b) = (@x_radius, @y_radius)
  (u, v) = @distances_to(rect).farthest()
  u <= a and v <= b and (a == 0 or b == 0 or not Arc { a, b }.is_past(u, v))
}

// Returns the solid ellipse's pixels in a row.
inline fn Ellipse.row(self, y: Coordinate) -> Span {
  claim every x: Int { result.holds(x) == @fills(x, y) } by { solid_is_not_past(self, x, y) }

  (a, b) = (@x_radius, @y_radius)
  v = max(y - @y, @y - y)
  if v > b { return no_columns }
  u = if a == 0 or b == 0 { a } else { Arc { a, b }.row_end(v) }
  proof if a > 0 and b > 0 { row_end_splits_row(Arc { a, b }, u, v) }
  prove every x: Int { @reaches(unsigned(x - @x), v) == (@x - u <= x <= @x + u) }
  Span { start: @x - u, end: @x + u + 1 }
}

// Returns the u of the path's last pixel in a row. As in `entry`, floats only propose it.
inline fn Arc.row_end(self, v: Radius) -> Radius {
  proved require v <= @b
  claim @is_row_end(result, v)

  u = @turned().rough_column_end(v)
  if @spot_at(u, v) is some(spot) and @ends_row(spot) { u } else { @exact_row_end(v) }
}

// Says whether a spot isn't past the arc, and the next one in its row is.
inline fn Arc.ends_row(self, spot: Spot) -> Bool {
  proved require @has_spot(spot)
  claim result == @is_row_end(spot.u, spot.v)

  not @is_past_near(spot, 0, 0) and @is_past_near(spot, 1, 0)
}

// Finds a row's end with whole numbers alone, which takes several times as long.
fn Arc.exact_row_end(self, v: Radius) -> Radius {
  proved require v <= @b
  claim @is_row_end(result, v)

  proof turning_swaps_axes(self, @turned())
  @turned().column_end(v)
}
