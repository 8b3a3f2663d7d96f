// Any one of the package's shapes, and the words that the laws use for them.
part of proved

// The tests and the demo have types like this one. The laws have their own because they go wherever
// the package does, and those don't.
pub type Shape =
  | line(Line)
  | dashed_line(DashedLine)
  | ellipse(Ellipse)
  | solid_ellipse(Ellipse)
  | ring(Ring)
  | sector(Sector)
  | triangle(Triangle)

pub spec fn Shape.lights(self, x: Int, y: Int) -> Bool {
  match self {
    :line(line) => line.lights(x, y)
    :dashed_line(dashed) => dashed.lights(x, y)
    :ellipse(ellipse) => ellipse.lights(x, y)
    :solid_ellipse(ellipse) => ellipse.fills(x, y)
    :ring(ring) => ring.lights(x, y)
    :sector(sector) => sector.lights(x, y)
    :triangle(triangle) => triangle.lights(x, y)
  }
}

fn Shape.bounds(self) -> Rect {
  match self {
    :line(line) => line.bounds()
    :dashed_line(dashed) => dashed.bounds()
    :ellipse(ellipse) | :solid_ellipse(ellipse) => ellipse.bounds()
    :ring(ring) => ring.bounds()
    :sector(sector) => sector.bounds()
    :triangle(triangle) => triangle.bounds()
  }
}

// Says whether you can walk from one pixel to another on the shape's pixels alone, by steps to one
// of the eight neighbours that never lead away from the goal.
pub spec fn Shape.joins(self, x: Int, y: Int, goal_x: Int, goal_y: Int) -> Bool {
  decreases distance(x, goal_x) + distance(y, goal_y)

  if not @lights(x, y) { return false }
  if x == goal_x and y == goal_y { return true }
  (next_x, next_y) = (toward(x, goal_x), toward(y, goal_y))
  @joins(next_x, next_y, goal_x, goal_y)
    or (next_x != x and @joins(next_x, y, goal_x, goal_y))
    or (next_y != y and @joins(x, next_y, goal_x, goal_y))
}

pub spec fn distance(from: Int, to: Int) -> Int { max(to - from, from - to) }

pub spec fn toward(from: Int, to: Int) -> Int {
  if from < to { from + 1 } else if from > to { from - 1 } else { from }
}
