part of patchdraw

// A line between two pixels, which are both part of it.
//
// One that's at least as wide as it's tall has one pixel in each column: the nearest to the true
// line, or the lower of two that tie. A steeper one has one in each row, and a tie goes to the
// right. So it doesn't matter which end comes first.
pub type Line {
  pub readonly x0: Coordinate,
  pub readonly y0: Coordinate,
  pub readonly x1: Coordinate,
  pub readonly y1: Coordinate,
}

pub fn Line.new(x0: Int, y0: Int, x1: Int, y1: Int) -> Line fails OutOfRange {
  claim succeeds
    == (is_coordinate(x0) and is_coordinate(y0) and is_coordinate(x1) and is_coordinate(y1))
  claim if succeeds {
    (result.x0, result.y0, result.x1, result.y1) == (x0, y0, x1, y1)
  } else {
    fails :coordinate(n) and not is_coordinate(n) and (n == x0 or n == y0 or n == x1 or n == y1)
  }

  claim never allocates

  Line { x0: coordinate(x0), y0: coordinate(y0), x1: coordinate(x1), y1: coordinate(y1) }
}

// Says whether a pixel is part of the whole line.
pub spec fn Line.lights(self, x: Int, y: Int) -> Bool {
  opaque
  if @x0 == @x1 and @y0 == @y1 { return x == @x0 and y == @y0 }
  if max(@y1 - @y0, @y0 - @y1) > max(@x1 - @x0, @x0 - @x1) {
    is_nearest(y - @y0, x - @x0, @y1 - @y0, @x1 - @x0)
  } else {
    is_nearest(x - @x0, y - @y0, @x1 - @x0, @y1 - @y0)
  }
}

// Says whether the line from (0, 0) to (run, rise) crosses column u, at v - 1/2 or more but below
// v + 1/2.
pub spec fn is_nearest(u: Int, v: Int, run: Int, rise: Int) -> Bool {
  if run > 0 {
    0 <= u <= run and (2 * v - 1) * run <= 2 * u * rise < (2 * v + 1) * run
  } else {
    0 >= u >= run and (2 * v - 1) * run >= 2 * u * rise > (2 * v + 1) * run
  }
}

pub spec fn Line.paints(self, patch: Patch, index: Int) -> Bool {
  patch.covers(index) and @lights(patch.x_at(index), patch.y_at(index))
}

// Returns the smallest rectangle that holds all of the line's pixels.
pub fn Line.bounds(self) -> Rect {
  claim every x: Int, y: Int {
    if @lights(x, y) { result.holds(x, y) }
  }

  Rect(min(@x0, @x1), min(@y0, @y1), max(@x0, @x1) + 1, max(@y0, @y1) + 1)
}

// Paints the line's pixels that are in this patch.
pub inline fn Patch.draw_line(self, edit pixels: [Color], line: Line, color: Color) {
  require pixels.size >= @buffer_size()
  claim never allocates
  claim terminates
  claim is_painted(pixels, old pixels, color, i => line.paints(self, i))

  proof line_is_in_bounds(line)

  // Most of a scene's lines are nowhere near a small patch, and cost their caller only these tests.
  if max(line.x0, line.x1) < @area.left or min(line.x0, line.x1) >= @area.right { return }
  if max(line.y0, line.y1) < @area.top or min(line.y0, line.y1) >= @area.bottom { return }

  // Lettering and ticks are so short that a call would be a good part of their cost.
  if @area.contains(line.bounds()) and not line.is_long_row() {
    (view, slope) = line.as_slope()
    proof slope_stays_in_bounds(slope)  // So the whole walk is in the patch.
    @walk_slope(edit pixels, view, slope, 0, 0, line.length(), color)
  } else {
    @cut_line(edit pixels, line, color)
  }
}

// Draws any line, by working out which part of it is in the patch.
fn Patch.cut_line(self, edit pixels: [Color], line: Line, color: Color) {
  proved require pixels.size >= @end_index()
  claim is_painted(pixels, old pixels, color, i => line.paints(self, i))

  visible = @clip(line.bounds())
  proof same_layout(self, visible)
  if visible.area.is_empty() { return }
  if line.is_long_row() { return visible.fill(edit pixels, color) }

  // The branches are the same on purpose. Each gets an inlined copy that knows which axis is the
  // longer, and with only one copy this function runs 6% more instructions in bench/cab.stet.
  if line.is_steep() {
    (view, slope) = line.as_slope()
    visible.cut_slope(edit pixels, view, slope, color)
  } else {
    (view, slope) = line.as_slope()
    visible.cut_slope(edit pixels, view, slope, color)
  }
}

// Returns the line's pixels in a row.
inline fn Line.row(self, y: Coordinate) -> Span {
  claim @has_row(y, result)

  proof line_is_in_bounds(self)
  if y < min(@y0, @y1) or y > max(@y0, @y1) { return no_columns }
  (width, height) = @extent()
  down = max(y - @y0, @y0 - y)
  (_, slope) = @as_slope()

  // These are measured from the first end, toward the second.
  (near, far) = if height == 0 {
    (0, width)
  } else if @is_steep() {
    across = slope.pixel_in_column(down)
    (across, across)
  } else {
    slope.pixels_in_row(down)
  }

  if @x1 < @x0 {
    Span { start: @x0 - far, end: @x0 - near + 1 }
  } else {
    Span { start: @x0 + near, end: @x0 + far + 1 }
  }
}

// Returns the axes on which the line starts at (0, 0) and u is the longer, and the line as it's
// seen on them. That way, one piece of code serves for all eight octants.
inline fn Line.as_slope(self) -> (View, Slope) {
  claim every x: Int, y: Int { @agrees_with(result.0, result.1, x, y) }

  (width, height) = @extent()
  view = @view()
  slope = Slope.of(view, @length(), min(width, height))
  proof slope_is_line(self, view, slope)
  (view, slope)
}

inline fn Line.view(self) -> View {
  View { x: @x0, y: @y0, flips_x: @x1 < @x0, flips_y: @y1 < @y0, swaps: @is_steep() }
}

// Returns how far apart the ends are, across and down.
inline fn Line.extent(self) -> (Length, Length) {
  (max(@x1 - @x0, @x0 - @x1), max(@y1 - @y0, @y0 - @y1))
}

// Returns how many steps there are from one end to the other.
inline fn Line.length(self) -> Length {
  (width, height) = @extent()
  max(width, height)
}

inline fn Line.is_steep(self) -> Bool {
  (width, height) = @extent()
  height > width
}

// A level line with at least this many steps is filled, a vector at a time. A shorter one is
// walked, since a fill takes a call and more to set up.
const long_row = 16

// Says whether the line is level, and long enough to be quicker to fill. It's a single test, since
// a processor can't guess which short strokes are level.
inline fn Line.is_long_row(self) -> Bool {
  (width, height) = @extent()
  max(long_row - width, height) <= 0
}
