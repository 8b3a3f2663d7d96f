part of patchdraw

type Length = Int where 0 <= it <= 2 * max_coordinate

// A line from (0, 0) to (run, rise), as seen in a View. Its pixel in column u is at
// v = (u * rise + bias) / run, and the remainder of that division is Bresenham's error term.
type Slope { run: Length, rise: Length, bias: Length } where rise <= run, bias < run

inline fn Slope.of(view: View, length: Length, rise: Length) -> Slope {
  require rise <= length

  // A single pixel is the start of a level line.
  run = max(length, 1)

  // A tie goes to the larger x or y, which is the smaller v if that axis is flipped.
  Slope { run, rise, bias: (run - Int(view.flips_v())) >> 1 }
}

// Returns the error term at any pixel. It's from 0 to run - 1 if the pixel is on the line.
inline fn Slope.error_at(self, u: Length, v: Length) -> Int {
  claim result == @error(u, v)

  u * @rise + @bias - v * @run
}

// Returns the v of the line's pixel in column u.
inline fn Slope.pixel_in_column(self, u: Length) -> Length {
  proved require u <= @run
  claim result <= @rise, @lights(u, result)
  claim every v: Int { @lights(u, v) == (v == result) }

  quotient(@error_at(u, 0), @run)
}

// Returns the u of the line's first and last pixels in row v.
inline fn Slope.pixels_in_row(self, v: Length) -> (Int, Int) {
  require @rise >= 1, v <= @rise
  claim 0 <= result.0 <= result.1 <= @run
  claim every u in 0..=@run { @lights(u, v) == (result.0 <= u <= result.1) }

  error = @error_at(0, v)
  first = if v == 0 { 0 } else { quotient(-error - 1, @rise) + 1 }
  last = if v == @rise { @run } else { quotient(@run - error - 1, @rise) }
  (first, last)
}

// Paints the part of the line that's in the patch, after working out where it enters and leaves.
inline fn Patch.cut_slope(self, edit pixels: [Color], view: View, slope: Slope, color: Color) {
  proved require pixels.size >= @end_index(), @area.has_pixels()
  proved require @shows_only(view, slope.run, slope.rise)
  claim is_painted(pixels, old pixels, color, i => slope.paints(self, view, i))

  (u, v, last) = slope.part_in(view.window(@area)) else return
  @walk_slope(edit pixels, view, slope, u, v, last, color)
}

// Returns the u and v of the line's first pixel in a window, and the u of its last, if it has any.
inline fn Slope.part_in(self, window: Window) -> (Length, Length, Length)? {
  proved require 0 <= window.u_min <= window.u_max <= @run
  proved require 0 <= window.v_min <= window.v_max <= @rise
  claim if result is some((first_u, first_v, last_u)) {
    @lights(first_u, first_v) and first_u <= last_u <= window.u_max
  }

  claim every u: Int, v: Int {
    if @lights(u, v) {
      window.holds(u, v) == (result is some((first_u, _, last_u)) and first_u <= u <= last_u)
    }
  }

  // From the window's first corner, the line gains `climb` across the window, and would have to
  // gain `room` to get beyond its last row.
  error = @error_at(window.u_min, window.v_min)
  climb = (window.u_max - window.u_min) * @rise
  room = (window.v_max - window.v_min + 1) * @run - error
  proof corners_decide(self, window)
  if room <= 0 or error + climb < 0 { return none }

  last = if climb < room { window.u_max } else { window.u_min + quotient(room - 1, @rise) }
  var u = window.u_min, v = window.v_min
  if error < 0 {
    u += quotient(-error - 1, @rise) + 1
  } else if error >= @run {
    v += quotient(error, @run)
  }

  proof is_last_column(self, window, last)
  proof is_first_pixel(self, window, u, v)
  (u, v, last)
}

// Many processors divide 32-bit numbers about three times as fast as 64-bit ones.
inline fn quotient(n: Int, divisor: Length) -> Int {
  require n >= 0, divisor >= 1
  claim result == n / divisor

  if u32.of(n) is some(small) { small / u32(divisor) } else { n / divisor }
}

// Paints the line from its pixel (first_u, first_v) to the column last_u.
inline fn Patch.walk_slope(
  self,
  edit pixels: [Color],
  view: View,
  slope: Slope,
  first_u: Length,
  first_v: Length,
  last_u: Length,
  color: Color,
) {
  proved require pixels.size >= @end_index(), first_u <= last_u, slope.lights(first_u, first_v)
  proved require every u: Int, v: Int {
    if first_u <= u <= last_u and slope.lights(u, v) { @shows(view, u, v) }
  }

  claim is_painted(pixels, old pixels, color, i => slope.paints_in(self, view, first_u, last_u, i))

  (u_step, v_step) = @steps_in(view)
  var at = @index_in(view, first_u, first_v), steps_left = last_u - first_u

  // The error term is kept less `run`, so that its sign says when v grows.
  var error = slope.error_at(first_u, first_v) - slope.run
  (diagonal_step, diagonal_rise) = (u_step + v_step, slope.rise - slope.run)
  spec var u: Int = first_u
  spec var v: Int = first_v
  loop {
    invariant first_u <= u <= last_u, steps_left == last_u - u, at == @place(view, u, v)
    invariant error == slope.error(u, v) - slope.run, slope.lights(u, v)
    invariant is_painted(
      pixels,
      old pixels,
      color,
      i => slope.paints_in(self, view, first_u, u - 1, i),
    )
    decreases steps_left

    proof view_has_one_place(self, view, u, v)
    proof slope_steps(slope, u, v)

    // No pass is wasted: each paints a visible pixel that the walk hasn't painted yet.
    prove slope.paints(self, view, at) and @u_at(view, at) == u
    pixels[at] = color

    // Both moves are worked out, so that choosing one takes no branch.
    diagonal = (at + diagonal_step, error + diagonal_rise)
    (at, error) = (at + u_step, error + slope.rise)
    spec u += 1
    if error >= 0 {
      (at, error) = diagonal
      spec v += 1
    }

    steps_left -= 1
    if steps_left < 0 { break }
  }
}
