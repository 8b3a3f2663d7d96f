part of patchdraw

// A solid triangle. In each row, it has every pixel from the leftmost to the rightmost of the three
// lines between its corners. So the thinnest one reaches its tip, and their order doesn't matter.
pub type Triangle {
  pub readonly x0: Coordinate,
  pub readonly y0: Coordinate,
  pub readonly x1: Coordinate,
  pub readonly y1: Coordinate,
  pub readonly x2: Coordinate,
  pub readonly y2: Coordinate,
}

pub fn Triangle.new(x0: Int, y0: Int, x1: Int, y1: Int, x2: Int, y2: Int) -> Triangle
    fails OutOfRange {
  spec numbers = [x0, y0, x1, y1, x2, y2]
  claim succeeds == every n in numbers { is_coordinate(n) }
  claim if succeeds {
    (result.x0, result.y0, result.x1, result.y1, result.x2, result.y2) == (x0, y0, x1, y1, x2, y2)
  } else {
    fails :coordinate(n) and not is_coordinate(n) and numbers.has(n)
  }

  claim never allocates

  Triangle {
    x0: coordinate(x0),
    y0: coordinate(y0),
    x1: coordinate(x1),
    y1: coordinate(y1),
    x2: coordinate(x2),
    y2: coordinate(y2),
  }
}

// Returns the smallest rectangle that holds all of the triangle's pixels.
pub fn Triangle.bounds(self) -> Rect {
  Rect {
    left: min(min(@x0, @x1), @x2),
    top: min(min(@y0, @y1), @y2),
    right: max(max(@x0, @x1), @x2) + 1,
    bottom: max(max(@y0, @y1), @y2) + 1,
  }
}

// Paints the triangle's pixels that are in this patch.
pub simd fn Patch.draw_triangle(self, edit pixels: [Color], triangle: Triangle, color: Color) {
  require pixels.size >= @buffer_size()
  claim never allocates
  claim terminates

  visible = @clip(triangle.bounds()).area
  for y in visible.top..visible.bottom { @fill_span(edit pixels, y, triangle.row(y), color) }
}

inline fn Triangle.row(self, y: Coordinate) -> Span {
  first = Line { x0: @x0, y0: @y0, x1: @x1, y1: @y1 }
  second = Line { x0: @x1, y0: @y1, x1: @x2, y1: @y2 }
  third = Line { x0: @x2, y0: @y2, x1: @x0, y1: @y0 }
  first.row(y).union(second.row(y)).union(third.row(y))
}

// Returns the line's pixels in a row.
inline fn Line.row(self, y: Coordinate) -> Span {
  if y < min(@y0, @y1) or y > max(@y0, @y1) { return no_columns }
  (width, height) = @extent()
  down = max(y - @y0, @y0 - y)

  // These are measured from the first end, toward the second.
  (near, far) = if height == 0 {
    (0, width)
  } else if height > width {
    across = Slope.of(@view(true), height, width).row_at(down)
    (across, across)
  } else {
    slope = Slope.of(@view(false), width, height)
    (if down == 0 { 0 } else { slope.row_end(down - 1) + 1 }, min(slope.row_end(down), width))
  }

  if @x1 < @x0 {
    Span { start: @x0 - far, end: @x0 - near + 1 }
  } else {
    Span { start: @x0 + near, end: @x0 + far + 1 }
  }
}

// Returns the v of the line's pixel in column u.
inline fn Slope.row_at(self, u: Length) -> Int { quotient(@error_at(u, 0), @run) }

// Returns the u of the last pixel in row v, as if the line went on past its end.
inline fn Slope.row_end(self, v: Length) -> Int {
  require @rise >= 1

  quotient(@run - 1 - @error_at(0, v), @rise)
}
