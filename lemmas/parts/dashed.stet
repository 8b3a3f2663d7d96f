// Why going from one dash to the next finds a dashed line's pixels.
part of patchdraw

// Says whether an item of the buffer is on the slope, in the patch and in a dash.
spec fn DashedLine.paints_along(self, slope: Slope, patch: Patch, view: View, index: Int) -> Bool {
  slope.paints(patch, view, index) and @is_in_dash(patch.u_at(view, index))
}

// A dash starts at each multiple of the period, and a gap runs from its end to the next.
proof fn a_gap_follows_each_dash(dashed: DashedLine, start: Int) {
  spec period = dashed.dash + dashed.gap

  require start >= 0, start % period == 0

  claim (start + period) % period == 0
  claim every u: Int {
    if start <= u < start + period { dashed.is_in_dash(u) == (u < start + dashed.dash) }
  }
}

// On a line's own axes, u is the number of steps from its first end.
proof fn u_counts_steps(line: Line, view: View) {
  require view == line.view()
  claim every x: Int, y: Int {
    if line.lights(x, y) { line.steps_to(x, y) == view.u_of(x, y) }
  } by {
    nearest_is_not_steep(x - line.x0, y - line.y0, line.x1 - line.x0, line.y1 - line.y0)
    nearest_is_not_steep(y - line.y0, x - line.x0, line.y1 - line.y0, line.x1 - line.x0)
  }
}

proof fn nearest_is_not_steep(u: Int, v: Int, run: Int, rise: Int) {
  claim if is_nearest(u, v, run, rise) and unsigned(rise) <= unsigned(run) {
    unsigned(v) <= unsigned(u)
  }
}
