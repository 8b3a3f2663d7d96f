part of patchdraw

type Length = Int where 0 <= it <= 2 * max_coordinate

// A line from (0, 0) to (run, rise), as seen in a View. Its pixel in column u is at
// v = (u * rise + bias) / run, and the remainder of that division is Bresenham's error term.
type Slope { run: Length, rise: Length, bias: Length } where rise <= run, bias < run

inline fn Slope.of(view: View, length: Length, rise: Length) -> Slope {
  require rise <= length

  // A single pixel is the start of a level line.
  run = max(length, 1)

  // A tie goes to the larger x or y, which is the smaller v if that axis is flipped.
  Slope { run, rise, bias: (run - Int(view.flips_v())) >> 1 }
}

// Returns the error term at any pixel. It's from 0 to run - 1 if the pixel is on the line.
inline fn Slope.error_at(self, u: Length, v: Length) -> Int { u * @rise + @bias - v * @run }

// Paints the part of the line that's in the patch, after working out where it enters and leaves.
inline fn Patch.cut_slope(self, edit pixels: [Color], view: View, slope: Slope, color: Color) {
  window = view.window(@area)

  // From the window's first corner, the line gains `climb` across the window, and would have to
  // gain `room` to get beyond its last row.
  error = slope.error_at(window.u_min, window.v_min)
  climb = (window.u_max - window.u_min) * slope.rise
  room = (window.v_max - window.v_min + 1) * slope.run - error
  if room <= 0 or error + climb < 0 { return }

  last = if climb < room { window.u_max } else { window.u_min + quotient(room - 1, slope.rise) }
  var u = window.u_min, v = window.v_min
  if error < 0 {
    u += quotient(-error - 1, slope.rise) + 1
  } else if error >= slope.run {
    v += quotient(error, slope.run)
  }

  @walk_slope(edit pixels, view, slope, u, v, last, color)
}

// Many processors divide 32-bit numbers about three times as fast as 64-bit ones.
inline fn quotient(n: Int, divisor: Length) -> Int {
  require n >= 0, divisor >= 1

  if u32.of(n) is some(small) { small / u32(divisor) } else { n / divisor }
}

// Paints the line from its pixel (first_u, first_v) to the column last_u.
inline fn Patch.walk_slope(
  self,
  edit pixels: [Color],
  view: View,
  slope: Slope,
  first_u: Length,
  first_v: Length,
  last_u: Length,
  color: Color,
) {
  (u_step, v_step) = @steps_in(view)
  var at = @index_in(view, first_u, first_v), steps_left = last_u - first_u

  // The error term is kept less `run`, so that its sign says when v grows.
  var error = slope.error_at(first_u, first_v) - slope.run
  (diagonal_step, diagonal_rise) = (u_step + v_step, slope.rise - slope.run)
  loop {
    pixels[at] = color

    // Both moves are worked out, so that choosing one takes no branch.
    diagonal = (at + diagonal_step, error + diagonal_rise)
    (at, error) = (at + u_step, error + slope.rise)
    if error >= 0 { (at, error) = diagonal }
    steps_left -= 1
    if steps_left < 0 { break }
  }
}
