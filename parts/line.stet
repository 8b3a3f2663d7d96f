part of patchdraw

// A line between two pixels, which are both part of it.
//
// One that's at least as wide as it's tall has one pixel in each column: the nearest to the true
// line, or the lower of two that tie. A steeper one has one in each row, and a tie goes to the
// right. So it doesn't matter which end comes first.
pub type Line {
  pub readonly x0: Coordinate,
  pub readonly y0: Coordinate,
  pub readonly x1: Coordinate,
  pub readonly y1: Coordinate,
}

pub fn Line.new(x0: Int, y0: Int, x1: Int, y1: Int) -> Line fails OutOfRange {
  claim succeeds
    == (is_coordinate(x0) and is_coordinate(y0) and is_coordinate(x1) and is_coordinate(y1))
  claim if succeeds {
    (result.x0, result.y0, result.x1, result.y1) == (x0, y0, x1, y1)
  }

  Line { x0: coordinate(x0), y0: coordinate(y0), x1: coordinate(x1), y1: coordinate(y1) }
}

// Says whether a pixel is part of the whole line.
pub spec fn Line.lights(self, x: Int, y: Int) -> Bool {
  opaque
  if @x0 == @x1 and @y0 == @y1 { return x == @x0 and y == @y0 }
  if max(@y1 - @y0, @y0 - @y1) > max(@x1 - @x0, @x0 - @x1) {
    is_nearest(y - @y0, x - @x0, @y1 - @y0, @x1 - @x0)
  } else {
    is_nearest(x - @x0, y - @y0, @x1 - @x0, @y1 - @y0)
  }
}

// Says whether the line from (0, 0) to (run, rise) crosses column u, at v - 1/2 or more but below
// v + 1/2.
pub spec fn is_nearest(u: Int, v: Int, run: Int, rise: Int) -> Bool {
  if run > 0 {
    0 <= u <= run and (2 * v - 1) * run <= 2 * u * rise < (2 * v + 1) * run
  } else {
    0 >= u >= run and (2 * v - 1) * run >= 2 * u * rise > (2 * v + 1) * run
  }
}

pub spec fn Line.paints(self, patch: Patch, index: Int) -> Bool {
  patch.covers(index) and @lights(patch.x_at(index), patch.y_at(index))
}

// Returns the smallest rectangle that holds all of the line's pixels.
pub fn Line.bounds(self) -> Rect {
  claim every x: Int, y: Int {
    if @lights(x, y) { result.holds(x, y) }
  }

  Rect(min(@x0, @x1), min(@y0, @y1), max(@x0, @x1) + 1, max(@y0, @y1) + 1)
}

// Paints the line's pixels that are in this patch.
pub inline fn Patch.draw_line(self, edit pixels: [Color], line: Line, color: Color) {
  require pixels.size >= @buffer_size()
  claim never allocates
  claim terminates
  tested claim is_painted(pixels, old pixels, color, i => line.paints(self, i))

  // Most of a scene's lines are nowhere near a small patch, and cost their caller only these tests.
  if max(line.x0, line.x1) < @area.left or min(line.x0, line.x1) >= @area.right { return }
  if max(line.y0, line.y1) < @area.top or min(line.y0, line.y1) >= @area.bottom { return }
  @draw_near_line(edit pixels, line, color)
}

fn Patch.draw_near_line(self, edit pixels: [Color], line: Line, color: Color) {
  proved require pixels.size >= @buffer_size()

  (width, height) = (distance(line.x0, line.x1), distance(line.y0, line.y1))
  if (height == 0) & (width >= cache_line) { return @clip(line.bounds()).fill(edit pixels, color) }

  // Walk from the first end, along the longer axis.
  view = View {
    x: line.x0,
    y: line.y0,
    flips_x: line.x1 < line.x0,
    flips_y: line.y1 < line.y0,
    swaps: height > width,
  }

  (bounds, length) = (line.bounds(), max(width, height))
  if @area.contains(bounds) {
    slope = Slope.of(view, length, min(width, height))
    return @walk_slope(edit pixels, view, slope, 0, 0, length, color)
  }

  visible = @area.intersection(bounds)
  if visible.is_empty() { return }

  // Each call is inlined, and so gets a copy that knows which axis is the longer.
  if view.swaps {
    steep = View { ..view, swaps: true }
    @cut_slope(edit pixels, steep, Slope.of(steep, height, width), steep.window(visible), color)
  } else {
    level = View { ..view, swaps: false }
    @cut_slope(edit pixels, level, Slope.of(level, width, height), level.window(visible), color)
  }
}

inline fn distance(from: Coordinate, to: Coordinate) -> Length { max(to - from, from - to) }
