part of patchdraw

// How many pixels there are in one vector store, and in a cache line.
const block = 8
const cache_line = 16

// A tile with no more pixels than this is probably in the cache already.
const small_tile = 16_384

// A fill prefetches far enough ahead for memory to answer before it gets there. A row with more
// pixels than `wide_row` takes long enough by itself, and narrower ones need a lead of several.
const wide_row = 256
const narrow_rows_ahead = 4

// Paints the whole patch, as to clear it before a redraw.
pub simd fn Patch.fill(self, edit pixels: [Color], color: Color) {
  require pixels.size >= @buffer_size()
  claim never allocates
  claim terminates
  claim is_painted(pixels, old pixels, color, i => @covers(i))

  if @area.is_empty() { return }
  (width, height) = (@area.right - @area.left, @area.bottom - @area.top)
  first = @index_of(@area.left, @area.top)
  end = first + (height - 1) * @stride + width
  proof area_is_rows(self, first, end)
  fill_rows(edit pixels[first..end], width, @stride, color)
}

// Paints the first `width` items of every `stride`. The slice ends with the last row's pixels.
inline fn fill_rows(edit rows: [Color], width: Int, stride: Int, color: Color) {
  proved require 1 <= width <= stride <= max_stride, width <= rows.size
  proved require (rows.size - width) % stride == 0
  claim is_painted(rows, old rows, color, i => i % stride < width)

  if width == stride and block <= rows.size <= small_tile {
    return fill_run(edit rows, none, color)
  }

  // A screen is larger than the cache, and the processor doesn't fetch a patch's next rows by
  // itself, since each is in another page.
  lead = stride * if width > wide_row { 1 } else { narrow_rows_ahead }
  last = rows.size - width
  var start = 0
  while start <= last {
    invariant start >= 0, start % stride == 0
    invariant is_painted(rows, old rows, color, i => i < start and i % stride < width)

    ahead = min(lead, last - start)
    if width >= block {
      fill_run(edit rows[start..start + width], ahead, color)
    } else {
      rows.prefetch(start + ahead)
      for edit pixel in rows[start..start + width] { pixel = color }
    }

    start += stride
  }
}

// Paints a run of pixels, and prefetches the run that starts `ahead` items after it. The last
// stores overlap the ones before, so that no pixels are left to do one at a time.
inline fn fill_run(edit run: [Color], ahead: Int?, color: Color) {
  require run.size >= block
  proved require if ahead is some(offset) { 0 <= offset <= narrow_rows_ahead * max_stride }
  claim is_painted(run, old run, color, _ => true)

  var x = 0
  while x < run.size - cache_line {
    if ahead is some(offset) { run.prefetch(offset + x) }
    for k in 0..cache_line { run[x + k] = color }
    x += cache_line
  }

  if ahead is some(offset) {
    run.prefetch(offset + x)
    run.prefetch(offset + run.size - 1)
  }

  for k in 0..block { run[max(run.size - cache_line, 0) + k] = color }
  for k in 0..block { run[run.size - block + k] = color }
}
