part of patchdraw

// A line from (0, 0) to (run, rise), as seen in a View. Its pixel in column u is at
// v = (u * rise + bias) / run, and the remainder of that division is Bresenham's error term.
type Slope { run: Int, rise: Int, bias: Int }
  claim 0 <= @rise <= @run <= 2 * max_coordinate, 0 <= @bias < @run

// Returns the first column whose pixel is in row v or a later one. Past the last row, that's one
// past the last column.
fn Slope.first_column(self, v: Int) -> Int {
  claim every u in 0..=@run { (u >= result) == (@error(u, v) >= 0) }
  claim 0 <= result <= @run + 1

  if v <= 0 { return 0 }
  if v > @rise { return @run + 1 }
  (v * @run - @bias).ceil_div(@rise)
}

fn Patch.walk_slope(self, edit pixels: [Color], view: View, slope: Slope, color: Color) {
  proved require pixels.size >= @buffer_size(), not @area.is_empty()
  proved require @shows_only(view, slope.run, slope.rise)
  claim is_painted(pixels, old pixels, color, i => slope.paints(self, view, i))

  window = view.window(@area)
  first = max(window.u_min, slope.first_column(window.v_min))
  end = min(window.u_max + 1, slope.first_column(window.v_max + 1))
  prove every u: Int, v: Int {
    if window.u_min <= u <= window.u_max and slope.lights(u, v) {
      window.holds(u, v) == (first <= u < end)
    }
  } by {
    rows_are_in_order(slope, u, v, window.v_min)      // Where the line enters the window
    rows_are_in_order(slope, u, v, window.v_max + 1)  // Where it leaves
  }

  if first >= end { return }

  progress = first * slope.rise + slope.bias
  var error = progress % slope.run
  first_v = progress / slope.run
  prove error == slope.error(first, first_v), slope.lights(first, first_v)
  var at = @index_in(view, first, first_v)
  (u_step, v_step) = @steps_in(view)
  spec var v = first_v
  for u in first..end {
    invariant error == slope.error(u, v), 0 <= error < slope.run, at == @place(view, u, v)
    invariant is_painted(pixels, old pixels, color, i => slope.paints_before(self, view, u, i))

    proof view_has_one_place(self, view, u, v)
    proof slope_steps(slope, u, v)

    // No pass is wasted: each paints a visible pixel that the walk hasn't painted yet.
    prove slope.paints(self, view, at) and not slope.paints_before(self, view, u, at)
    pixels[at] = color
    at += u_step
    error += slope.rise
    if error >= slope.run {
      error -= slope.run
      at += v_step
      spec v += 1
    }
  }
}
