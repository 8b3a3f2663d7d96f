// Why the rules for choosing pixels leave no gaps. None of this depends on how they're drawn.
part of proved

// Says whether the shape has a neighbour of (x, y) that's nearer to the goal, or that is the goal.
spec fn Shape.goes_on(self, x: Int, y: Int, goal_x: Int, goal_y: Int) -> Bool {
  (next_x, next_y) = (toward(x, goal_x), toward(y, goal_y))
  @lights(next_x, next_y)
    or (next_x != x and @lights(next_x, y))
    or (next_y != y and @lights(x, next_y))
}

// If a walk can go on from every pixel between its start and its goal, it gets there.
proof fn steps_make_a_walk(shape: Shape, x: Int, y: Int, goal_x: Int, goal_y: Int) {
  require shape.lights(x, y)
  require every p in min(x, goal_x)..=max(x, goal_x), q in min(y, goal_y)..=max(y, goal_y) {
    if shape.lights(p, q) { shape.goes_on(p, q, goal_x, goal_y) }
  }

  decreases distance(x, goal_x) + distance(y, goal_y)
  claim shape.joins(x, y, goal_x, goal_y)

  if x == goal_x and y == goal_y { return }
  prove shape.goes_on(x, y, goal_x, goal_y)
  spec (next_x, next_y) = (toward(x, goal_x), toward(y, goal_y))
  if shape.lights(next_x, next_y) {
    steps_make_a_walk(shape, next_x, next_y, goal_x, goal_y)
  } else if next_x != x and shape.lights(next_x, y) {
    steps_make_a_walk(shape, next_x, y, goal_x, goal_y)
  } else {
    steps_make_a_walk(shape, x, next_y, goal_x, goal_y)
  }
}

proof fn line_joins_end(line: Line, x: Int, y: Int, end_x: Int, end_y: Int) {
  require line.lights(x, y), is_end(line, end_x, end_y)
  claim Shape.line(line).joins(x, y, end_x, end_y)

  prove every p in min(x, end_x)..=max(x, end_x), q in min(y, end_y)..=max(y, end_y) {
    if line.lights(p, q) { Shape.line(line).goes_on(p, q, end_x, end_y) }
  } by {
    line_goes_on(line, p, q, end_x, end_y)
  }

  steps_make_a_walk(:line(line), x, y, end_x, end_y)
}

spec fn is_end(line: Line, x: Int, y: Int) -> Bool {
  (x == line.x0 and y == line.y0) or (x == line.x1 and y == line.y1)
}

proof fn line_goes_on(line: Line, x: Int, y: Int, end_x: Int, end_y: Int) {
  require line.lights(x, y), is_end(line, end_x, end_y)
  claim Shape.line(line).goes_on(x, y, end_x, end_y)

  spec (run, rise) = (line.x1 - line.x0, line.y1 - line.y0)
  if run == 0 and rise == 0 { return }
  if distance(0, rise) > distance(0, run) {
    nearest_goes_on(y - line.y0, x - line.x0, rise, run, end_y - line.y0, end_x - line.x0)
  } else {
    nearest_goes_on(x - line.x0, y - line.y0, run, rise, end_x - line.x0, end_y - line.y0)
  }
}

// A line that isn't steep moves by at most one row from each column to the next.
proof fn nearest_goes_on(u: Int, v: Int, run: Int, rise: Int, end_u: Int, end_v: Int) {
  require is_nearest(u, v, run, rise), run != 0, distance(0, rise) <= distance(0, run)
  require (end_u == 0 and end_v == 0) or (end_u == run and end_v == rise)
  claim if u == end_u { v == end_v }
  claim is_nearest(toward(u, end_u), v, run, rise)
    or is_nearest(toward(u, end_u), toward(v, end_v), run, rise)
}
