// A solid shape is drawn a row at a time. Each row's ends are worked out from the shape alone,
// since stepping along a shallow edge from one row to the next could take a billion steps.
part of patchdraw

// The columns with start <= x < end. If those meet or cross, there are none.
type Span { start: Int, end: Int }

// Its ends are crossed so far that it adds nothing to a union.
const no_columns = Span { start: Int.max_value(), end: Int.min_value() }

inline fn Span.before(self, x: Int) -> Span { Span { ..self, end: min(@end, x) } }
inline fn Span.from(self, x: Int) -> Span { Span { ..self, start: max(@start, x) } }

// Returns the span from the first start to the last end, with anything that's between the two.
inline fn Span.union(self, other: Span) -> Span {
  Span { start: min(@start, other.start), end: max(@end, other.end) }
}

// Paints the part of a span that's in the patch, in one of the patch's rows.
inline fn Patch.fill_span(self, edit pixels: [Color], y: Int, span: Span, color: Color) {
  proved require pixels.size >= @end_index(), @area.top <= y < @area.bottom
  claim is_painted(pixels, old pixels, color, i => @covers_in_row(y, i) and span.holds(@x_at(i)))

  (start, end) = (max(span.start, @area.left), min(span.end, @area.right))
  if start >= end { return }
  first = @index_of(start, y)
  edit run = pixels[first..first + (end - start)]
  if run.size >= block { return fill_run(edit run, none, color) }
  for edit pixel in run { pixel = color }
}

// Paints a span as `fill_span` does, but leaves out the columns of a ring's hole.
inline fn Patch.fill_around(
  self,
  edit pixels: [Color],
  y: Int,
  span: Span,
  hole: Span,
  color: Color,
) {
  proved require pixels.size >= @end_index(), @area.top <= y < @area.bottom
  claim is_painted(pixels, old pixels, color, i => {
    @covers_in_row(y, i) and span.holds(@x_at(i)) and not hole.holds(@x_at(i))
  })

  @fill_span(edit pixels, y, span.before(hole.start), color)
  @fill_span(edit pixels, y, span.from(hole.end), color)
}
