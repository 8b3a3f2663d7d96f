// A solid ellipse: in each row, every pixel from the leftmost to the rightmost of the outline.
part of patchdraw

// Paints the solid ellipse's pixels that are in this patch. Its bounds are the outline's.
pub simd fn Patch.draw_solid_ellipse(self, edit pixels: [Color], ellipse: Ellipse, color: Color) {
  require pixels.size >= @buffer_size()
  claim never allocates
  claim terminates

  visible = @clip(ellipse.bounds()).area
  if visible.is_empty() { return }

  // A patch of a dial is usually all face.
  if ellipse.encloses(@area) { return @fill(edit pixels, color) }

  for y in visible.top..visible.bottom { @fill_span(edit pixels, y, ellipse.row(y), color) }
}

// Says whether the solid ellipse has all of a rectangle. It does if it has the farthest corner.
inline fn Ellipse.encloses(self, rect: Rect) -> Bool {
  (a, b) = (@x_radius, @y_radius)
  u = max(@x - rect.left, rect.right - 1 - @x)
  v = max(@y - rect.top, rect.bottom - 1 - @y)
  u <= a and v <= b and (a == 0 or b == 0 or not Arc { a, b }.is_past(u, v))
}

// Returns the solid ellipse's pixels in a row. If it has none, the span is at the centre's column.
inline fn Ellipse.row(self, y: Coordinate) -> Span {
  (a, b) = (@x_radius, @y_radius)
  v = max(y - @y, @y - y)
  if v > b { return Span { start: @x, end: @x } }
  u = if a == 0 or b == 0 { a } else { Arc { a, b }.row_end(v) }
  Span { start: @x - u, end: @x + u + 1 }
}

// Returns the u of the path's last pixel in a row. As in `entry`, floats only propose it.
inline fn Arc.row_end(self, v: Radius) -> Radius {
  proved require v <= @b

  turned = Arc { a: @b, b: @a }
  u = max(turned.rough_height(2 * v) + 1, turned.rough_height(2 * v - 1)) >> 1
  if @spot_at(u, v) is some(spot) and @ends_row(spot) { u } else { @exact_row_end(v) }
}

// Says whether a spot isn't past the arc, and the next one in its row is.
inline fn Arc.ends_row(self, spot: Spot) -> Bool {
  proved require @has_spot(spot)

  min(@error_near(spot, 0, -1), @error_near(spot, -1, 0)) <= 0
    and min(@error_near(spot, 2, -1), @error_near(spot, 1, 0)) > 0
}

// Finds a row's end with whole numbers alone, which takes several times as long.
fn Arc.exact_row_end(self, v: Radius) -> Radius {
  proved require v <= @b

  turned = Arc { a: @b, b: @a }
  max(turned.height(2 * v) + 1, turned.height(2 * v - 1)) / 2
}
