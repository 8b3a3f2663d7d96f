// A solid shape is drawn a row at a time. Each row's ends are worked out from the shape alone,
// since stepping along a shallow edge from one row to the next could take a billion steps.
part of patchdraw

// The columns with start <= x < end. If those meet or cross, there are none.
type Span { start: Int, end: Int }

inline fn Span.before(self, x: Int) -> Span { Span { ..self, end: min(@end, x) } }
inline fn Span.from(self, x: Int) -> Span { Span { ..self, start: max(@start, x) } }

// Paints the part of a span that's in the patch, in one of the patch's rows.
inline fn Patch.fill_span(self, edit pixels: [Color], y: Int, span: Span, color: Color) {
  proved require pixels.size >= @end_index(), @area.top <= y < @area.bottom

  (start, end) = (max(span.start, @area.left), min(span.end, @area.right))
  if start >= end { return }
  first = @index_of(start, y)
  edit run = pixels[first..first + (end - start)]
  if run.size >= block { return fill_run(edit run, none, color) }
  for edit pixel in run { pixel = color }
}

// Paints a span as `fill_span` does, but leaves out the columns of a gap.
inline fn Patch.fill_around(
  self,
  edit pixels: [Color],
  y: Int,
  span: Span,
  gap: Span,
  color: Color,
) {
  proved require pixels.size >= @end_index(), @area.top <= y < @area.bottom

  @fill_span(edit pixels, y, span.before(gap.start), color)
  @fill_span(edit pixels, y, span.from(gap.end), color)
}
