// Why joining three lines' rows gives a triangle's row.
part of patchdraw

proof fn rows_join(triangle: Triangle, y: Int, first: Span, second: Span, third: Span) {
  require triangle.sides().0.has_row(y, first), triangle.sides().1.has_row(y, second)
  require triangle.sides().2.has_row(y, third)

  spec span = first.union(second).union(third)
  claim every x: Int { span.holds(x) == triangle.lights(x, y) }

  prove if span.start < span.end {
    triangle.is_on_side(span.start, y) and triangle.is_on_side(span.end - 1, y)
  }
}
