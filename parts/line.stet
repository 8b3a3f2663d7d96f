part of patchdraw

// A line between two pixels, which are both part of it.
//
// One that's at least as wide as it's tall has one pixel in each column: the nearest to the true
// line, or the lower of two that tie. A steeper one has one in each row, and a tie goes to the
// right. So it doesn't matter which end comes first.
pub type Line {
  pub readonly x0: Coordinate,
  pub readonly y0: Coordinate,
  pub readonly x1: Coordinate,
  pub readonly y1: Coordinate,
}

pub fn Line.new(x0: Int, y0: Int, x1: Int, y1: Int) -> Line fails OutOfRange {
  claim succeeds
    == (is_coordinate(x0) and is_coordinate(y0) and is_coordinate(x1) and is_coordinate(y1))
  claim if succeeds {
    (result.x0, result.y0, result.x1, result.y1) == (x0, y0, x1, y1)
  }

  Line { x0: coordinate(x0), y0: coordinate(y0), x1: coordinate(x1), y1: coordinate(y1) }
}

// Says whether a pixel is part of the whole line.
pub spec fn Line.lights(self, x: Int, y: Int) -> Bool {
  opaque
  if @x0 == @x1 and @y0 == @y1 { return x == @x0 and y == @y0 }
  if max(@y1 - @y0, @y0 - @y1) > max(@x1 - @x0, @x0 - @x1) {
    is_nearest(y - @y0, x - @x0, @y1 - @y0, @x1 - @x0)
  } else {
    is_nearest(x - @x0, y - @y0, @x1 - @x0, @y1 - @y0)
  }
}

// Says whether the line from (0, 0) to (run, rise) crosses column u, at v - 1/2 or more but below
// v + 1/2.
pub spec fn is_nearest(u: Int, v: Int, run: Int, rise: Int) -> Bool {
  if run > 0 {
    0 <= u <= run and (2 * v - 1) * run <= 2 * u * rise < (2 * v + 1) * run
  } else {
    0 >= u >= run and (2 * v - 1) * run >= 2 * u * rise > (2 * v + 1) * run
  }
}

// Returns the smallest rectangle that holds all of the line's pixels.
pub fn Line.bounds(self) -> Rect {
  claim every x: Int, y: Int {
    if @lights(x, y) { result.holds(x, y) }
  } by {
    line_is_in_bounds(self, x, y)
  }

  Rect(min(@x0, @x1), min(@y0, @y1), max(@x0, @x1) + 1, max(@y0, @y1) + 1)
}

// Paints the line's pixels that are in this patch.
pub fn Patch.draw_line(self, edit pixels: [Color], line: Line, color: Color) {
  require pixels.size >= @buffer_size()
  claim never allocates
  claim cost.steps() <= 2 * @count(i => @covers(i) and line.lights(@x_at(i), @y_at(i)))
  claim every i in 0..pixels.size {
    pixels[i]
      == if @covers(i) and line.lights(@x_at(i), @y_at(i)) { color } else { (old pixels)[i] }
  }

  visible = @clip(line.bounds())
  proof same_layout(self, visible)
  if visible.area.is_empty() { return }
  if line.y0 == line.y1 {
    prove every x: Int, y: Int {
      if visible.area.holds(x, y) { line.lights(x, y) }
    } by {
      level_line_fills_bounds(line, x, y)
    }

    return visible.fill(edit pixels, color)
  }

  // Walk along the longer axis, in the direction that it grows.
  is_steep = (line.y1 - line.y0).abs() > (line.x1 - line.x0).abs()
  is_backward = if is_steep { line.y1 < line.y0 } else { line.x1 < line.x0 }
  (x0, y0, x1, y1) = if is_backward {
    (line.x1, line.y1, line.x0, line.y0)
  } else {
    (line.x0, line.y0, line.x1, line.y1)
  }

  view = View { x: x0, y: y0, flips_x: x1 < x0, flips_y: y1 < y0, swaps: is_steep }
  (run, rise) = if is_steep { (y1 - y0, (x1 - x0).abs()) } else { (x1 - x0, (y1 - y0).abs()) }

  // A tie goes to the larger x or y, which is the smaller v if the view is flipped.
  bias = if view.flips_x or view.flips_y { (run - 1) / 2 } else { run / 2 }
  slope = Slope { run, rise, bias }
  prove every x: Int, y: Int {
    if visible.area.holds(x, y) {
      line.lights(x, y) == slope.lights(view.u_of(x, y), view.v_of(x, y))
    }
  } by {
    slope_is_line(line, view, slope, x, y)
  }

  visible.walk_slope(edit pixels, view, slope, color)
}

// A line from (0, 0) to (run, rise), as seen in a View. Its pixel in column u is at
// v = (u * rise + bias) / run, and the remainder of that division is Bresenham's error term.
type Slope { run: Int, rise: Int, bias: Int }
  claim 0 <= @rise <= @run <= 2 * max_coordinate, 0 <= @bias < @run

spec fn Slope.error(self, u: Int, v: Int) -> Int {
  opaque
  u * @rise + @bias - v * @run
}

spec fn Slope.lights(self, u: Int, v: Int) -> Bool { 0 <= @error(u, v) < @run }

// Returns the first column whose pixel is in row v or a later one. Past the last row, that's one
// past the last column.
fn Slope.first_column(self, v: Int) -> Int {
  claim every u in 0..=@run { (u >= result) == (@error(u, v) >= 0) } by {
    column_reaches_row(self, u, v)
  }

  claim 0 <= result <= @run + 1

  if v <= 0 { return 0 }
  if v > @rise { return @run + 1 }
  (v * @run - @bias).ceil_div(@rise)
}

fn Patch.walk_slope(self, edit pixels: [Color], view: View, slope: Slope, color: Color) {
  proved require pixels.size >= @buffer_size(), not @area.is_empty()
  proved require @shows_only(view, slope.run, slope.rise)
  claim cost.steps() <= @count(i => @covers(i) and slope.lights(@u_at(view, i), @v_at(view, i)))
  claim every i in 0..pixels.size {
    pixels[i]
      == if @covers(i) and slope.lights(@u_at(view, i), @v_at(view, i)) {
        color
      } else {
        (old pixels)[i]
      }
  }

  window = view.window(@area)
  first = max(window.u_min, slope.first_column(window.v_min))
  end = min(window.u_max + 1, slope.first_column(window.v_max + 1))
  prove every u: Int, v: Int {
    if window.u_min <= u <= window.u_max and slope.lights(u, v) {
      window.holds(u, v) == (first <= u < end)
    }
  } by {
    rows_are_in_order(slope, u, v, window.v_min)
    rows_are_in_order(slope, u, v, window.v_max + 1)
  }

  if first >= end { return }

  progress = first * slope.rise + slope.bias
  var error = progress % slope.run
  first_v = progress / slope.run
  prove error == slope.error(first, first_v), slope.lights(first, first_v)
  prove window.holds(first, first_v)
  var at = @index_in(view, first, first_v)
  (u_step, v_step) = @steps_in(view)
  spec var v = first_v
  for u in first..end {
    invariant error == slope.error(u, v), 0 <= error < slope.run, at == @place(view, u, v)
    invariant every i in 0..pixels.size {
      pixels[i]
        == if @covers(i) and slope.lights(@u_at(view, i), @v_at(view, i)) and @u_at(view, i) < u {
          color
        } else {
          (old pixels)[i]
        }
    }

    invariant cost.steps() <= @count(
      i => @covers(i) and slope.lights(@u_at(view, i), @v_at(view, i)) and @u_at(view, i) < u
    )

    proof view_has_one_place(self, view, u, v)
    proof places_are_steps_apart(self, view, u, v)
    proof slope_steps(slope, u, v)
    proof count_differs_at(
      range_list(0, @buffer_size()),
      at,
      i => @covers(i) and slope.lights(@u_at(view, i), @v_at(view, i)) and @u_at(view, i) < u,
      i => @covers(i) and slope.lights(@u_at(view, i), @v_at(view, i)) and @u_at(view, i) < u + 1,
    )
    pixels[at] = color
    at += u_step
    error += slope.rise
    if error >= slope.run {
      error -= slope.run
      at += v_step
      spec v += 1
    }
  }
}
