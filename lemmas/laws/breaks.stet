// Why the rules for choosing pixels leave no break in a line or an outline, and so no way out of an
// ellipse. None of this depends on how they're drawn.
part of proved

// Says whether the shape has a neighbour of (x, y) that's nearer to the goal, or that is the goal.
spec fn Shape.goes_on(self, x: Int, y: Int, goal_x: Int, goal_y: Int) -> Bool {
  (next_x, next_y) = (toward(x, goal_x), toward(y, goal_y))
  @lights(next_x, next_y)
    or (next_x != x and @lights(next_x, y))
    or (next_y != y and @lights(x, next_y))
}

// If a walk can go on from every pixel between its start and its goal, it gets there.
proof fn line_joins_end(line: Line, x: Int, y: Int, end_x: Int, end_y: Int) {
  require line.lights(x, y), is_end(line, end_x, end_y)
  claim Shape.line(line).joins(x, y, end_x, end_y)

  prove every p in min(x, end_x)..=max(x, end_x), q in min(y, end_y)..=max(y, end_y) {
    if line.lights(p, q) { Shape.line(line).goes_on(p, q, end_x, end_y) }
  } by {
    line_goes_on(line, p, q, end_x, end_y)
  }
}

spec fn is_end(line: Line, x: Int, y: Int) -> Bool {
  (x == line.x0 and y == line.y0) or (x == line.x1 and y == line.y1)
}

proof fn line_goes_on(line: Line, x: Int, y: Int, end_x: Int, end_y: Int) {
  require line.lights(x, y), is_end(line, end_x, end_y)
  claim Shape.line(line).goes_on(x, y, end_x, end_y)

  spec (run, rise) = (line.x1 - line.x0, line.y1 - line.y0)
  if run == 0 and rise == 0 { return }
  if distance(0, rise) > distance(0, run) {
    nearest_goes_on(y - line.y0, x - line.x0, rise, run, end_y - line.y0, end_x - line.x0)
  } else {
    nearest_goes_on(x - line.x0, y - line.y0, run, rise, end_x - line.x0, end_y - line.y0)
  }
}

// A line that isn't steep moves by at most one row from each column to the next.
proof fn nearest_goes_on(u: Int, v: Int, run: Int, rise: Int, end_u: Int, end_v: Int) {
  require is_nearest(u, v, run, rise), run != 0, distance(0, rise) <= distance(0, run)
  require (end_u == 0 and end_v == 0) or (end_u == run and end_v == rise)
  claim if u == end_u { v == end_v }
  claim is_nearest(toward(u, end_u), v, run, rise)
    or is_nearest(toward(u, end_u), toward(v, end_v), run, rise)
}

proof fn ellipse_joins_tip(ellipse: Ellipse, x: Int, y: Int, tip_x: Int, tip_y: Int) {
  require ellipse.lights(x, y), is_tip_for(ellipse, x, y, tip_x, tip_y)
  claim Shape.ellipse(ellipse).joins(x, y, tip_x, tip_y)

  prove every p in min(x, tip_x)..=max(x, tip_x), q in min(y, tip_y)..=max(y, tip_y) {
    if ellipse.lights(p, q) { Shape.ellipse(ellipse).goes_on(p, q, tip_x, tip_y) }
  } by {
    ellipse_goes_on(ellipse, p, q, tip_x, tip_y)
  }
}

// Says whether a tip is at one end of a quarter that has (x, y).
spec fn is_tip_for(ellipse: Ellipse, x: Int, y: Int, tip_x: Int, tip_y: Int) -> Bool {
  (tip_y == ellipse.y and is_on_same_side(x - ellipse.x, tip_x - ellipse.x, ellipse.x_radius))
    or (tip_x == ellipse.x and is_on_same_side(y - ellipse.y, tip_y - ellipse.y, ellipse.y_radius))
}

spec fn is_on_same_side(offset: Int, tip: Int, radius: Int) -> Bool {
  (offset >= 0 and tip == radius) or (offset <= 0 and tip == -radius)
}

proof fn ellipse_goes_on(ellipse: Ellipse, x: Int, y: Int, tip_x: Int, tip_y: Int) {
  require ellipse.lights(x, y), is_tip_for(ellipse, x, y, tip_x, tip_y)
  claim Shape.ellipse(ellipse).goes_on(x, y, tip_x, tip_y)

  spec (a, b) = (ellipse.x_radius, ellipse.y_radius)
  spec (u, v) = (distance(ellipse.x, x), distance(ellipse.y, y))
  if a == 0 or b == 0 { return }
  curve_goes_on(a, b, u, v)
  curve_goes_on(b, a, v, u)
}

// Says whether (u, v) is nearest to the curve in its column or its row.
spec fn is_on_curve(a: Int, b: Int, u: Int, v: Int) -> Bool {
  0 <= u <= a and 0 <= v <= b and (crosses(a, b, u, v) or crosses(b, a, v, u))
}

// From any pixel of a quarter, there's a step toward the tip (a, 0).
proof fn curve_goes_on(a: Int, b: Int, u: Int, v: Int) {
  require a >= 1, b >= 1, is_on_curve(a, b, u, v)
  claim is_on_curve(a, b, toward(u, a), toward(v, 0))
    or is_on_curve(a, b, u + 1, v)
    or is_on_curve(a, b, u, v - 1)

  excess_grows(a, b)
}

// All that these proofs need to know of the curve: it goes through its tips, and the excess grows
// with the distance from each axis.
proof fn excess_grows(a: Int, b: Int) {
  require a >= 1, b >= 1
  claim excess(a, b, 2 * a, 0) == 0, excess(a, b, 0, 2 * b) == 0
  claim every p: Int, q: Int { excess(b, a, q, p) == excess(a, b, p, q) }
  claim every p: Int, q: Int, far_p: Int, far_q: Int {
    if 0 <= p <= far_p and 0 <= q <= far_q and p + q < far_p + far_q {
      excess(a, b, p, q) < excess(a, b, far_p, far_q)
    }
  }
}

// Says whether the middle of a pixel is inside the true curve, or on it.
spec fn is_inside(ellipse: Ellipse, pixel: (Int, Int)) -> Bool {
  (u, v) = (distance(ellipse.x, pixel.0), distance(ellipse.y, pixel.1))
  (a, b) = (ellipse.x_radius, ellipse.y_radius)
  u <= a and v <= b and excess(a, b, 2 * u, 2 * v) <= 0
}

proof fn path_stays_inside(ellipse: Ellipse, path: [(Int, Int)], last: Int) {
  require 0 <= last < path.size, path[0].0 == ellipse.x, path[0].1 == ellipse.y
  require every i in 1..path.size { shares_a_side(path[i - 1], path[i]) }
  decreases last
  claim is_inside(ellipse, path[last])
    or any i in 0..path.size { ellipse.lights(path[i].0, path[i].1) }

  if last == 0 { return }
  path_stays_inside(ellipse, path, last - 1)
  leaving_meets_outline(ellipse, path[last - 1], path[last])
}

// The curve passes between a pixel that's inside and a neighbour that isn't, so one is the nearest.
proof fn leaving_meets_outline(ellipse: Ellipse, from: (Int, Int), to: (Int, Int)) {
  require shares_a_side(from, to)
  claim if is_inside(ellipse, from) and not is_inside(ellipse, to) {
    ellipse.lights(from.0, from.1) or ellipse.lights(to.0, to.1)
  }

  if ellipse.x_radius == 0 or ellipse.y_radius == 0 { return }
  excess_grows(ellipse.x_radius, ellipse.y_radius)
}
