// Steps along the longest line and the largest ellipses the slow way, and compares patches of them,
// of the line's dashes, and of the solid shapes that they're the edges of.
import patchdraw {
  Color, DashedLine, Ellipse, Line, Patch, Rect, Ring, Sector, Triangle, max_coordinate, max_radius,
}

// Panics unless a one-row buffer that starts at `left` is painted from `first` to `last`.
fn check_row(pixels: [Color], left: Int, first: Int, last: Int) {
  for offset, pixel in pixels {
    x = left + offset
    if (pixel == 1) != (first <= x <= last) { panic("column {x} is wrong, near {first}..={last}") }
  }
}

// Takes all two billion steps, and checks one row in every thousand.
fn check_longest_line() {
  (width, height) = (2 * max_coordinate, 1_234_567_891)
  line = Line(-max_coordinate, -max_coordinate, max_coordinate, height - max_coordinate)
  above = Triangle(line.x0, line.y0, line.x1, line.y1, line.x1, line.y0)
  dashed = DashedLine(line, 4, 3)
  var y = -max_coordinate, first = -max_coordinate, error = 2 * height - width, countdown = 1000
  for x in -max_coordinate..max_coordinate {
    if error >= 0 {
      countdown -= 1
      if countdown == 0 {
        var pixels = [Color(0); 8]
        row = Patch(Rect(first - 3, y, first + 5, y + 1))
        row.draw_line(edit pixels, line, 1)
        check_row(pixels, first - 3, first, x)
        pixels.fill(0)
        row.draw_triangle(edit pixels, above, 1)
        check_row(pixels, first - 3, first, max_coordinate)

        // A row has one or two of the line's pixels, and either may be in a gap.
        pixels.fill(0)
        row.draw_dashed_line(edit pixels, dashed, 1)
        (starts_in_gap, ends_in_gap) = ((first - line.x0) % 7 >= 4, (x - line.x0) % 7 >= 4)
        check_row(pixels, first - 3, first + Int(starts_in_gap), x - Int(ends_in_gap))
        countdown = 1000
      }

      (first, y, error) = (x + 1, y + 1, error - 2 * width)
    }

    error += 2 * height
  }
}

// Returns the nearest y to the curve for each x from 0 to a.
fn nearest_heights(a: Int, b: Int) -> List<Int> {
  var y = b
  List.filled_by(a + 1, x => {
    while y > 0 and i128(a * a) * ((2 * y - 1) * (2 * y - 1)) > i128(4 * b * b) * (a * a - x * x) {
      y -= 1
    }

    y
  })
}

// Checks every row of one quarter.
fn check_ellipse(a: Int, b: Int) {
  var firsts = nearest_heights(b, a), lasts = nearest_heights(b, a)
  for x, y in nearest_heights(a, b) {
    firsts[y] = min(firsts[y], x)
    lasts[y] = max(lasts[y], x)
  }

  ellipse = Ellipse(0, 0, a, b)
  ring = Ring(Ellipse(0, 0, max_radius, max_radius), a, b)
  lower_half = Sector.of_ellipse(ellipse, (max_coordinate, 0), (-max_coordinate, 1))
  for y in 0..=b {
    row = Patch(Rect(max(firsts[y] - 3, 0), y, lasts[y] + 4, y + 1))
    var pixels = List.filled(row.buffer_size(), Color(0))
    row.draw_ellipse(edit pixels, ellipse, 1)
    check_row(pixels, row.frame.left, firsts[y], lasts[y])

    // The ring would rub out any pixel that it shared with its hole.
    pixels.fill(0)
    row.draw_solid_ellipse(edit pixels, ellipse, 1)
    row.draw_ring(edit pixels, ring, 0)
    check_row(pixels, row.frame.left, 0, lasts[y])

    pixels.fill(0)
    row.draw_sector(edit pixels, lower_half, 1)
    check_row(pixels, row.frame.left, 0, lasts[y])
  }
}

fn main() {
  check_longest_line()
  for other in [1, 707, 314_159, max_radius] {
    check_ellipse(max_radius, other)
    check_ellipse(other, max_radius)
  }
}
