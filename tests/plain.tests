// The slow way: these versions know nothing of patches, and share no code with the package.
import patchdraw {
  Color, DashedLine, Direction, Ellipse, Line, Patch, Rect, Ring, Sector, Triangle,
}
import ./pictures { blank, ink }

// Returns every pixel of a line, by the textbook's Bresenham loop from one end to the other.
pub fn whole_line(line: Line) -> List<(Int, Int)> {
  var x: Int = line.x0, y: Int = line.y0
  (width, height) = ((line.x1 - x).abs(), (line.y1 - y).abs())
  (x_step, y_step) = ((line.x1 - x).sign(), (line.y1 - y).sign())
  (long, short) = (max(width, height), min(width, height))
  is_steep = height > width
  steps_on_tie = if is_steep { x_step > 0 } else { y_step > 0 }

  var points = List<(Int, Int)>(), error = 2 * short - long
  for _ in 0..=long {
    points.push((x, y))
    if is_steep { y += y_step } else { x += x_step }
    if error > 0 or (error == 0 and steps_on_tie) {
      if is_steep { x += x_step } else { y += y_step }
      error -= 2 * long
    }

    error += 2 * short
  }

  points
}

// Says whether one pixel is on a line, for a line that's too long to step along.
fn is_on_line(line: Line, x: Int, y: Int) -> Bool {
  (width, height) = (line.x1 - line.x0, line.y1 - line.y0)
  if height.abs() > width.abs() {
    min(line.y0, line.y1) <= y <= max(line.y0, line.y1)
      and x == line.x0 + rounded(i128(y - line.y0) * width, height)
  } else {
    min(line.x0, line.x1) <= x <= max(line.x0, line.x1)
      and y == line.y0 + if width == 0 { 0 } else { rounded(i128(x - line.x0) * height, width) }
  }
}

pub fn line_in(frame: Rect, line: Line) -> List<(Int, Int)> {
  points_in(frame).filter(((x, y)) => is_on_line(line, x, y))
}

// Returns the whole number that's nearest to a fraction, or the larger of two.
fn rounded(top: i128, bottom: i128) -> Int { Int((2 * top + bottom).floor_div(2 * bottom)) }

// Returns every pixel of a dashed line, by taking a dash from the line's pixels, skipping a gap,
// and so on. The last pixel is always there, and may be there twice.
pub fn whole_dashed_line(dashed: DashedLine) -> List<(Int, Int)> {
  var points = List<(Int, Int)>()
  for stretch in whole_line(dashed.line).chunks(dashed.dash + dashed.gap) {
    points.extend(stretch.first_items(dashed.dash))
  }

  points.push((dashed.line.x1, dashed.line.y1))
  points
}

// Returns a dashed line's pixels in a frame, for one that's too long to step along.
pub fn dashed_line_in(frame: Rect, dashed: DashedLine) -> List<(Int, Int)> {
  DashedLine { line, dash, gap } = dashed
  points_in(frame).filter(((x, y)) => {
    steps = max((x - line.x0).abs(), (y - line.y0).abs())
    is_on_line(line, x, y) and (steps % (dash + gap) < dash or (x == line.x1 and y == line.y1))
  })
}

// Returns every pixel of an ellipse, some of them twice: the nearest to the curve in each column
// and in each row.
pub fn whole_ellipse(ellipse: Ellipse) -> List<(Int, Int)> {
  (a, b) = (ellipse.x_radius, ellipse.y_radius)
  var points = List<(Int, Int)>()
  for side in [-1, 1] {
    for x in -a..=a {
      points.push((ellipse.x + x, ellipse.y + side * nearest_height(a, b, x)))
    }

    for y in -b..=b {
      points.push((ellipse.x + side * nearest_height(b, a, y), ellipse.y + y))
    }
  }

  points
}

// Says whether one pixel is on an ellipse, for an ellipse that's too large to list.
fn is_on_ellipse(ellipse: Ellipse, x: Int, y: Int) -> Bool {
  (a, b) = (ellipse.x_radius, ellipse.y_radius)
  (across, down) = ((x - ellipse.x).abs(), (y - ellipse.y).abs())
  across <= a
    and down <= b
    and (down == nearest_height(a, b, across) or across == nearest_height(b, a, down))
}

pub fn ellipse_in(frame: Rect, ellipse: Ellipse) -> List<(Int, Int)> {
  points_in(frame).filter(((x, y)) => is_on_ellipse(ellipse, x, y))
}

// Returns b * sqrt(1 - x^2 / a^2) to the nearest whole number, by bisection.
pub fn nearest_height(a: Int, b: Int, x: Int) -> Int {
  var low = 0, high = b
  while low < high {
    y = (low + high) / 2

    // This asks whether the curve is higher than y + 1/2.
    if i128(a * a) * ((2 * y + 1) * (2 * y + 1)) < i128(4 * b * b) * (a * a - x * x) {
      low = y + 1
    } else {
      high = y
    }
  }

  low
}

// Returns every pixel from the leftmost to the rightmost of the given ones, in each row.
pub fn filled_in(outline: [(Int, Int)]) -> List<(Int, Int)> {
  var rows = Map<Int, (Int, Int)>(), points = List<(Int, Int)>()
  for (x, y) in outline {
    (left, right) = rows.get(y) else (x, x)
    rows[y] = (min(left, x), max(right, x))
  }

  for y, (left, right) in rows { points.append(points_in(Rect(left, y, right + 1, y + 1))) }
  points
}

// Says whether one pixel is in a solid ellipse, for one that's too large to list. It is if it's no
// farther out than the outline's pixel for its column, or the one for its row.
pub fn is_in_ellipse(ellipse: Ellipse, x: Int, y: Int) -> Bool {
  (a, b) = (ellipse.x_radius, ellipse.y_radius)
  (across, down) = ((x - ellipse.x).abs(), (y - ellipse.y).abs())
  across <= a
    and down <= b
    and (down <= nearest_height(a, b, across) or across <= nearest_height(b, a, down))
}

pub fn solid_ellipse_in(frame: Rect, ellipse: Ellipse) -> List<(Int, Int)> {
  points_in(frame).filter(((x, y)) => is_in_ellipse(ellipse, x, y))
}

pub fn ring_in(frame: Rect, ring: Ring) -> List<(Int, Int)> {
  solid_ellipse_in(frame, ring.outer).filter(((x, y)) => not is_in_ellipse(ring.hole, x, y))
}

pub fn sector_in(frame: Rect, sector: Sector) -> List<(Int, Int)> {
  end = seen_from(sector.from, sector.to.across, sector.to.down)
  solid_ellipse_in(frame, sector.outer).filter(((x, y)) => {
    if sector.hole is some(hole) and is_in_ellipse(hole, x, y) { return false }
    offset = (x - sector.outer.x, y - sector.outer.y)
    (across, down) = if offset == (0, 0) { (1, 0) } else { offset }
    is_smaller_turn(seen_from(sector.from, across, down), end)
  })
}

// Turns a vector along with the whole screen, until `start` points to the right. It gets longer
// too.
fn seen_from(start: Direction, x: i128, y: i128) -> (i128, i128) {
  (x * start.across + y * start.down, y * start.across - x * start.down)
}

// Says whether one vector is less far clockwise from the right than another, by turning both back a
// quarter at a time until either is in the first quarter.
fn is_smaller_turn(p: (i128, i128), q: (i128, i128)) -> Bool {
  (has_p, has_q) = (p.0 > 0 and p.1 >= 0, q.0 > 0 and q.1 >= 0)
  if has_p and has_q { return p.1 * q.0 < q.1 * p.0 }
  if has_p or has_q { has_p } else { is_smaller_turn((p.1, -p.0), (q.1, -q.0)) }
}

pub fn sides_of(triangle: Triangle) -> [Line; 3] {
  Triangle { x0, y0, x1, y1, x2, y2 } = triangle
  [Line(x0, y0, x1, y1), Line(x1, y1, x2, y2), Line(x2, y2, x0, y0)]
}

pub fn whole_triangle(triangle: Triangle) -> List<(Int, Int)> {
  filled_in(sides_of(triangle).flat_map(side => whole_line(side)))
}

// Returns a triangle's pixels in a frame, for one that's too large to list.
pub fn triangle_in(frame: Rect, triangle: Triangle) -> List<(Int, Int)> {
  var points = List<(Int, Int)>()
  for y in frame.top..frame.bottom {
    ends = sides_of(triangle).flat_map(side => ends_in_row(side, y))
    for x in frame.left..frame.right {
      if ends.any(end => end <= x) and ends.any(end => end >= x) { points.push((x, y)) }
    }
  }

  points
}

// Returns the columns of a line's first and last pixels in a row, if it has any.
fn ends_in_row(line: Line, y: Int) -> List<Int> {
  if not (min(line.y0, line.y1) <= y <= max(line.y0, line.y1)) { return [] }
  if line.y0 == line.y1 { return [line.x0, line.x1] }

  // It has the pixel where it crosses the row's middle. Bisection goes from there toward each end.
  crossing = line.x0 + rounded(i128(y - line.y0) * (line.x1 - line.x0), line.y1 - line.y0)
  expect is_on_line(line, crossing, y)
  [min(line.x0, line.x1) - 1, max(line.x0, line.x1) + 1].map(beyond => {
    var on = crossing, off = beyond
    while (on - off).abs() > 1 {
      middle = (on + off) / 2
      if is_on_line(line, middle, y) { on = middle } else { off = middle }
    }

    on
  })
}

// Returns what a blank buffer should hold once those of the points that are in `clip` are inked.
pub fn inked(screen: Patch, clip: Rect, points: [(Int, Int)]) -> List<Color> {
  var pixels = blank(screen)
  for (x, y) in points {
    if clip.has(x, y) and screen.frame.has(x, y) {
      pixels[(y - screen.frame.top) * screen.stride + x - screen.frame.left] = ink
    }
  }

  pixels
}

pub fn points_in(rect: Rect) -> List<(Int, Int)> {
  var points = List<(Int, Int)>()
  for y in rect.top..rect.bottom {
    for x in rect.left..rect.right { points.push((x, y)) }
  }

  points
}

// Returns every rectangle inside this one that isn't empty.
pub fn rects_in(rect: Rect) -> List<Rect> {
  points_in(rect).flat_map(((left, top)) => {
    points_in(Rect(left, top, rect.right, rect.bottom))
      .map(((x, y)) => Rect(left, top, x + 1, y + 1))
  })
}
