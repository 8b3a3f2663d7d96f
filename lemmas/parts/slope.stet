// Why a Slope's error term picks a line's pixels.
part of patchdraw

spec fn Slope.error(self, u: Int, v: Int) -> Int {
  opaque
  u * @rise + @bias - v * @run
}

spec fn Slope.lights(self, u: Int, v: Int) -> Bool { 0 <= @error(u, v) < @run }

spec fn Slope.paints(self, patch: Patch, view: View, index: Int) -> Bool {
  patch.covers(index) and @lights(patch.u_at(view, index), patch.v_at(view, index))
}

spec fn Slope.paints_in(self, patch: Patch, view: View, first: Int, last: Int, index: Int) -> Bool {
  @paints(patch, view, index) and first <= patch.u_at(view, index) <= last
}

// Says whether a span is exactly a line's pixels in a row, and is fit to go into a union.
spec fn Line.has_row(self, y: Int, span: Span) -> Bool {
  (span.start < span.end or span == no_columns) and every x: Int { span.holds(x) == @lights(x, y) }
}

// Says whether a slope, as seen in a view, has a pixel just when the line does.
spec fn Line.agrees_with(self, view: View, slope: Slope, x: Int, y: Int) -> Bool {
  (u, v) = (view.u_of(x, y), view.v_of(x, y))
  @lights(x, y) == (0 <= u <= @length() and slope.lights(u, v))
}

proof fn slope_is_line(line: Line, view: View, slope: Slope) {
  require view == line.view()
  require slope == Slope.of(view, line.length(), min(line.extent().0, line.extent().1))
  claim every x: Int, y: Int { line.agrees_with(view, slope, x, y) } by {
    slope_is_nearest(
      slope,
      view.u_of(x, y),
      view.v_of(x, y),
      if view.swaps { view.flips_y } else { view.flips_x },
      view.flips_v(),
    )
  }
}

proof fn slope_is_nearest(slope: Slope, u: Int, v: Int, flips_u: Bool, flips_v: Bool) {
  require slope.bias == (slope.run - Int(flips_v)) / 2

  spec (run, rise) = (signed(slope.run, flips_u), signed(slope.rise, flips_v))
  claim is_nearest(signed(u, flips_u), signed(v, flips_v), run, rise)
    == (0 <= u <= slope.run and slope.lights(u, v))
}

proof fn slope_stays_in_bounds(slope: Slope) {
  claim slope.lights(0, 0)
  claim every u: Int, v: Int {
    if 0 <= u <= slope.run and slope.lights(u, v) { 0 <= v <= slope.rise }
  }
}

proof fn corners_decide(slope: Slope, window: Window) {
  spec (u_min, u_max, v_min, v_max) = (window.u_min, window.u_max, window.v_min, window.v_max)
  spec error = slope.error(u_min, v_min)
  claim slope.error(u_max, v_min) == error + (u_max - u_min) * slope.rise
  claim slope.error(u_min, v_max + 1) == error - (v_max - v_min + 1) * slope.run
  claim every u: Int, v: Int {
    if window.holds(u, v) and slope.lights(u, v) {
      slope.error(u_max, v_min) >= 0 and slope.error(u_min, v_max + 1) < 0
    }
  }
}

proof fn is_last_column(slope: Slope, window: Window, last: Int) {
  require last <= window.u_max, slope.error(last, window.v_max + 1) < 0
  require last == window.u_max or slope.error(last + 1, window.v_max + 1) >= 0
  claim every u: Int, v: Int {
    if slope.lights(u, v) { (u <= last) == (u <= window.u_max and v <= window.v_max) }
  }
}

proof fn is_first_pixel(slope: Slope, window: Window, first_u: Int, first_v: Int) {
  require slope.lights(first_u, first_v), first_u >= window.u_min, first_v >= window.v_min
  require first_u == window.u_min or slope.error(first_u - 1, window.v_min) < 0
  claim every u: Int, v: Int {
    if slope.lights(u, v) { (u >= first_u) == (u >= window.u_min and v >= window.v_min) }
  }
}

proof fn slope_steps(slope: Slope, u: Int, v: Int) {
  require slope.lights(u, v)
  claim slope.error(u + 1, v) == slope.error(u, v) + slope.rise
  claim slope.error(u + 1, v + 1) == slope.error(u, v) + slope.rise - slope.run
  claim every other: Int {
    if slope.lights(u, other) { other == v }
  }
}

proof fn line_is_in_bounds(line: Line) {
  claim every x: Int, y: Int {
    if line.lights(x, y) {
      min(line.x0, line.x1) <= x <= max(line.x0, line.x1)
        and min(line.y0, line.y1) <= y <= max(line.y0, line.y1)
    }
  }
}
