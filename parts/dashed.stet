part of patchdraw

// A line whose pixels, counted from its first end, are a dash, then a gap, then a dash, and so on.
// Like any shape it reaches its ends, so it has its last pixel even if that falls in a gap.
pub type DashedLine {
  pub readonly line: Line,
  pub readonly dash: DashLength,
  pub readonly gap: DashLength,
}

pub fn DashedLine.new(line: Line, dash: Int, gap: Int) -> DashedLine fails OutOfRange {
  claim succeeds == (is_dash_length(dash) and is_dash_length(gap))
  claim if succeeds {
    result.line == line and result.dash == dash and result.gap == gap
  } else if is_dash_length(dash) {
    fails :gap_length(n) and n == gap
  } else {
    fails :dash_length(n) and n == dash
  }

  claim never allocates

  DashedLine {
    line,
    dash: DashLength.of(dash) else fail :dash_length(dash),
    gap: DashLength.of(gap) else fail :gap_length(gap),
  }
}

// Says whether a pixel is part of the whole dashed line.
pub spec fn DashedLine.lights(self, x: Int, y: Int) -> Bool {
  @line.lights(x, y) and (@is_in_dash(@line.steps_to(x, y)) or (x == @line.x1 and y == @line.y1))
}

// How many of the line's pixels come before this one. It has one for each step along its longer
// axis.
pub spec fn Line.steps_to(self, x: Int, y: Int) -> Int {
  opaque
  max(unsigned(x - @x0), unsigned(y - @y0))
}

// Says whether the pixel that's this many steps from the first end is in a dash.
pub spec fn DashedLine.is_in_dash(self, steps: Int) -> Bool {
  opaque
  steps % (@dash + @gap) < @dash
}

pub spec fn DashedLine.paints(self, patch: Patch, index: Int) -> Bool {
  patch.covers(index) and @lights(patch.x_at(index), patch.y_at(index))
}

// Returns the plain line's bounds.
pub fn DashedLine.bounds(self) -> Rect {
  claim every x: Int, y: Int {
    if @lights(x, y) { result.holds(x, y) }
  }

  @line.bounds()
}

// Paints the dashed line's pixels that are in this patch, and leaves its gaps as they were.
pub fn Patch.draw_dashed_line(self, edit pixels: [Color], dashed: DashedLine, color: Color) {
  require pixels.size >= @buffer_size()
  claim never allocates
  claim terminates
  claim is_painted(pixels, old pixels, color, i => dashed.paints(self, i))

  line = dashed.line
  visible = @clip(line.bounds())
  proof same_layout(self, visible)
  if visible.area.is_empty() { return }

  (view, slope) = line.as_slope()
  proof u_counts_steps(line, view)
  visible.cut_dashes(edit pixels, view, slope, dashed, color)

  // The last pixel may be in a gap.
  if @area.has(line.x1, line.y1) {
    proof pixel_has_one_place(self, line.x1, line.y1)
    prove line.lights(line.x1, line.y1)
    pixels[@index_of(line.x1, line.y1)] = color
  }
}

// Paints the part of each dash that's in the patch. It jumps over the gaps, so a long one costs no
// more than a short one.
fn Patch.cut_dashes(
  self,
  edit pixels: [Color],
  view: View,
  slope: Slope,
  dashed: DashedLine,
  color: Color,
) {
  proved require pixels.size >= @end_index(), @area.has_pixels()
  proved require @shows_only(view, slope.run, slope.rise)
  claim is_painted(pixels, old pixels, color, i => dashed.paints_along(slope, self, view, i))

  (first, _, last) = slope.part_in(view.window(@area)) else return
  period = dashed.dash + dashed.gap
  var start = first - first % period
  while start <= last {
    // Each pass is for the dash that begins at `start`, which may be before the patch.
    invariant start >= 0, start % period == 0
    invariant is_painted(
      pixels,
      old pixels,
      color,
      i => dashed.paints_along(slope, self, view, i) and @u_at(view, i) < start,
    )
    decreases last - start

    proof a_gap_follows_each_dash(dashed, start)
    (from, to) = (max(start, first), min(start + dashed.dash - 1, last))
    if from <= to {
      @walk_slope(edit pixels, view, slope, from, slope.pixel_in_column(from), to, color)
    }

    start += period
  }
}
