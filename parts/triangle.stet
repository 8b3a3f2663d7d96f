part of patchdraw

// A solid triangle. In each row, it has every pixel from the leftmost to the rightmost of the three
// lines between its corners. So the thinnest one reaches its tip, and their order doesn't matter.
pub type Triangle {
  pub readonly x0: Coordinate,
  pub readonly y0: Coordinate,
  pub readonly x1: Coordinate,
  pub readonly y1: Coordinate,
  pub readonly x2: Coordinate,
  pub readonly y2: Coordinate,
}

pub fn Triangle.new(x0: Int, y0: Int, x1: Int, y1: Int, x2: Int, y2: Int) -> Triangle
    fails OutOfRange {
  spec numbers = [x0, y0, x1, y1, x2, y2]
  claim succeeds == every n in numbers { is_coordinate(n) }
  claim if succeeds {
    (result.x0, result.y0, result.x1, result.y1, result.x2, result.y2) == (x0, y0, x1, y1, x2, y2)
  } else {
    fails :coordinate(n) and not is_coordinate(n) and numbers.has(n)
  }

  claim never allocates

  Triangle {
    x0: coordinate(x0),
    y0: coordinate(y0),
    x1: coordinate(x1),
    y1: coordinate(y1),
    x2: coordinate(x2),
    y2: coordinate(y2),
  }
}

// Says whether a pixel is part of the whole triangle.
pub spec fn Triangle.lights(self, x: Int, y: Int) -> Bool {
  opaque
  (any left: Int { left <= x and @is_on_side(left, y) })
    and (any right: Int { x <= right and @is_on_side(right, y) })
}

pub spec fn Triangle.is_on_side(self, x: Int, y: Int) -> Bool {
  @sides().0.lights(x, y) or @sides().1.lights(x, y) or @sides().2.lights(x, y)
}

pub spec fn Triangle.sides(self) -> (Line, Line, Line) {
  (
    Line { x0: @x0, y0: @y0, x1: @x1, y1: @y1 },
    Line { x0: @x1, y0: @y1, x1: @x2, y1: @y2 },
    Line { x0: @x2, y0: @y2, x1: @x0, y1: @y0 },
  )
}

pub spec fn Triangle.paints(self, patch: Patch, index: Int) -> Bool {
  patch.covers(index) and @lights(patch.x_at(index), patch.y_at(index))
}

// Returns the smallest rectangle that holds all of the triangle's pixels.
pub fn Triangle.bounds(self) -> Rect {
  claim every x: Int, y: Int {
    if @lights(x, y) { result.holds(x, y) }
  }

  proof line_is_in_bounds(@sides().0)
  proof line_is_in_bounds(@sides().1)
  proof line_is_in_bounds(@sides().2)
  Rect {
    left: min(min(@x0, @x1), @x2),
    top: min(min(@y0, @y1), @y2),
    right: max(max(@x0, @x1), @x2) + 1,
    bottom: max(max(@y0, @y1), @y2) + 1,
  }
}

// Paints the triangle's pixels that are in this patch.
pub simd fn Patch.draw_triangle(self, edit pixels: [Color], triangle: Triangle, color: Color) {
  require pixels.size >= @buffer_size()
  claim never allocates
  claim terminates
  claim is_painted(pixels, old pixels, color, i => triangle.paints(self, i))

  visible = @clip(triangle.bounds()).area
  for y in visible.top..visible.bottom {
    invariant is_painted(pixels, old pixels, color, i => triangle.paints(self, i) and @y_at(i) < y)

    @fill_span(edit pixels, y, triangle.row(y), color)
  }
}

inline fn Triangle.row(self, y: Coordinate) -> Span {
  claim every x: Int { result.holds(x) == @lights(x, y) }

  first = Line { x0: @x0, y0: @y0, x1: @x1, y1: @y1 }.row(y)
  second = Line { x0: @x1, y0: @y1, x1: @x2, y1: @y2 }.row(y)
  third = Line { x0: @x2, y0: @y2, x1: @x0, y1: @y0 }.row(y)
  proof rows_join(self, y, first, second, third)
  first.union(second).union(third)
}
