// Why a Slope's error term picks a line's pixels.
part of patchdraw

spec fn Slope.error(self, u: Int, v: Int) -> Int {
  opaque
  u * @rise + @bias - v * @run
}

spec fn Slope.lights(self, u: Int, v: Int) -> Bool { 0 <= @error(u, v) < @run }

spec fn Slope.paints(self, patch: Patch, view: View, index: Int) -> Bool {
  patch.covers(index) and @lights(patch.u_at(view, index), patch.v_at(view, index))
}

spec fn Slope.paints_before(self, patch: Patch, view: View, u: Int, index: Int) -> Bool {
  @paints(patch, view, index) and patch.u_at(view, index) < u
}

proof fn slope_is_line(line: Line, view: View, slope: Slope, x: Int, y: Int) {
  spec (start, end) = ((line.x0, line.y0), (line.x1, line.y1))
  spec far = (view.x_of(slope.run, slope.rise), view.y_of(slope.run, slope.rise))

  require ((view.x, view.y) == start and far == end) or ((view.x, view.y) == end and far == start)
  require if view.swaps { slope.rise < slope.run and not view.flips_y } else { not view.flips_x }
  require slope.bias
    == if view.flips_x or view.flips_y { (slope.run - 1) / 2 } else { slope.run / 2 }

  spec (u, v) = (view.u_of(x, y), view.v_of(x, y))
  claim if 0 <= u <= slope.run { line.lights(x, y) == slope.lights(u, v) }

  spec flips = view.flips_x or view.flips_y
  spec (across, rise) = (signed(v, flips), signed(slope.rise, flips))
  either_end_first(u, across, slope.run, rise)
}

proof fn either_end_first(u: Int, v: Int, run: Int, rise: Int) {
  claim is_nearest(u, v, run, rise) == is_nearest(u - run, v - rise, -run, -rise)
}

proof fn rows_are_in_order(slope: Slope, u: Int, v: Int, row: Int) {
  claim if slope.lights(u, v) { (v >= row) == (slope.error(u, row) >= 0) }
}

proof fn slope_steps(slope: Slope, u: Int, v: Int) {
  require slope.lights(u, v)
  claim slope.error(u + 1, v) == slope.error(u, v) + slope.rise
  claim slope.error(u + 1, v + 1) == slope.error(u, v) + slope.rise - slope.run
  claim every other: Int {
    if slope.lights(u, other) { other == v }
  }
}
