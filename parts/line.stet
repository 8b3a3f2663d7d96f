part of patchdraw

// A line between two pixels, which are both part of it.
//
// One that's at least as wide as it's tall has one pixel in each column: the nearest to the true
// line, or the lower of two that tie. A steeper one has one in each row, and a tie goes to the
// right. So it doesn't matter which end comes first.
pub type Line {
  pub readonly x0: Coordinate,
  pub readonly y0: Coordinate,
  pub readonly x1: Coordinate,
  pub readonly y1: Coordinate,
}

pub fn Line.new(x0: Int, y0: Int, x1: Int, y1: Int) -> Line fails OutOfRange {
  Line { x0: coordinate(x0), y0: coordinate(y0), x1: coordinate(x1), y1: coordinate(y1) }
}

// Returns the smallest rectangle that holds all of the line's pixels.
pub fn Line.bounds(self) -> Rect {
  Rect(min(@x0, @x1), min(@y0, @y1), max(@x0, @x1) + 1, max(@y0, @y1) + 1)
}

// Paints the line's pixels that are in this patch.
pub fn Patch.draw_line(self, edit pixels: [Color], line: Line, color: Color) {
  require pixels.size >= @buffer_size()
  claim never allocates

  visible = @clip(line.bounds())
  if visible.area.is_empty() { return }
  if line.y0 == line.y1 { return visible.fill(edit pixels, color) }

  // Walk along the longer axis, in the direction that it grows.
  is_steep = (line.y1 - line.y0).abs() > (line.x1 - line.x0).abs()
  is_backward = if is_steep { line.y1 < line.y0 } else { line.x1 < line.x0 }
  (x0, y0, x1, y1) = if is_backward {
    (line.x1, line.y1, line.x0, line.y0)
  } else {
    (line.x0, line.y0, line.x1, line.y1)
  }

  view = View { x: x0, y: y0, flips_x: x1 < x0, flips_y: y1 < y0, swaps: is_steep }
  (run, rise) = if is_steep { (y1 - y0, (x1 - x0).abs()) } else { (x1 - x0, (y1 - y0).abs()) }

  // A tie goes to the larger x or y, which is the smaller v if the view is flipped.
  bias = if view.flips_x or view.flips_y { (run - 1) / 2 } else { run / 2 }
  visible.walk_slope(edit pixels, view, Slope { run, rise, bias }, color)
}

// A line from (0, 0) to (run, rise), as seen in a View. Its pixel in column u is at
// v = (u * rise + bias) / run, and the remainder of that division is Bresenham's error term.
type Slope { run: Int, rise: Int, bias: Int }
  claim 0 <= @rise <= @run <= 2 * max_coordinate, 0 <= @bias < @run

// Returns the first column whose pixel is in row v or a later one. Past the last row, that's one
// past the last column.
fn Slope.first_column(self, v: Int) -> Int {
  if v <= 0 { return 0 }
  if v > @rise { return @run + 1 }
  (v * @run - @bias).ceil_div(@rise)
}

// The patch has to be inside the line's bounds.
fn Patch.walk_slope(self, edit pixels: [Color], view: View, slope: Slope, color: Color) {
  window = view.window(@area)
  first = max(window.u_min, slope.first_column(window.v_min))
  end = min(window.u_max + 1, slope.first_column(window.v_max + 1))
  if first >= end { return }

  progress = first * slope.rise + slope.bias
  var error = progress % slope.run
  var at = @index_in(view, first, progress / slope.run)
  (u_step, v_step) = @steps_in(view)
  for _ in first..end {
    pixels[at] = color
    at += u_step
    error += slope.rise
    if error >= slope.run {
      error -= slope.run
      at += v_step
    }
  }
}
