// Laws that a caller relies on. They'd catch a fault in the rules for choosing pixels, which the
// drawing functions' own claims take as given. The package's users can't import this file.
import ./patchdraw {
  Color, DashedLine, Direction, Ellipse, Line, Patch, Rect, Ring, Sector, Triangle,
  a_hole_is_inside_its_ring, comes_before, crosses, excess, is_nearest, max_coordinate,
  max_dash_length, max_radius, max_stride,
}

part laws/needle, laws/pieces, lemmas/breaks, lemmas/pieces, lemmas/ties

pub type Shape =
  | line(Line)
  | dashed_line(DashedLine)
  | ellipse(Ellipse)
  | solid_ellipse(Ellipse)
  | ring(Ring)
  | sector(Sector)
  | triangle(Triangle)

pub spec fn Shape.lights(self, x: Int, y: Int) -> Bool {
  match self {
    :line(line) => line.lights(x, y)
    :dashed_line(dashed) => dashed.lights(x, y)
    :ellipse(ellipse) => ellipse.lights(x, y)
    :solid_ellipse(ellipse) => ellipse.fills(x, y)
    :ring(ring) => ring.lights(x, y)
    :sector(sector) => sector.lights(x, y)
    :triangle(triangle) => triangle.lights(x, y)
  }
}

// Says whether you can walk from one pixel to another on the shape's pixels alone, by steps to one
// of the eight neighbours that never lead away from the goal.
pub spec fn Shape.joins(self, x: Int, y: Int, goal_x: Int, goal_y: Int) -> Bool {
  decreases distance(x, goal_x) + distance(y, goal_y)

  if not @lights(x, y) { return false }
  if x == goal_x and y == goal_y { return true }
  (next_x, next_y) = (toward(x, goal_x), toward(y, goal_y))
  @joins(next_x, next_y, goal_x, goal_y)
    or (next_x != x and @joins(next_x, y, goal_x, goal_y))
    or (next_y != y and @joins(x, next_y, goal_x, goal_y))
}

pub spec fn distance(from: Int, to: Int) -> Int { max(to - from, from - to) }

pub spec fn toward(from: Int, to: Int) -> Int {
  if from < to { from + 1 } else if from > to { from - 1 } else { from }
}

pub proof fn a_line_has_both_ends(line: Line) {
  claim line.lights(line.x0, line.y0), line.lights(line.x1, line.y1)
}

// Each of a line's pixels is joined to both ends, and so the ends are joined to each other.
pub proof fn a_line_has_no_breaks(line: Line, x: Int, y: Int) {
  require line.lights(x, y)
  claim Shape.line(line).joins(x, y, line.x0, line.y0)
  claim Shape.line(line).joins(x, y, line.x1, line.y1)

  // The reason is the same for each end.
  line_joins_end(line, x, y, line.x0, line.y0)
  line_joins_end(line, x, y, line.x1, line.y1)
}

pub proof fn either_end_can_come_first(line: Line, reversed: Line, x: Int, y: Int) {
  require (reversed.x0, reversed.y0, reversed.x1, reversed.y1)
    == (line.x1, line.y1, line.x0, line.y0)
  claim line.lights(x, y) == reversed.lights(x, y)
}

pub proof fn a_dashed_line_stays_on_its_line(dashed: DashedLine, x: Int, y: Int) {
  claim if dashed.lights(x, y) { dashed.line.lights(x, y) }
  claim dashed.bounds() == dashed.line.bounds()
}

// So a marker reaches the scale, whatever its lengths.
pub proof fn a_dashed_line_has_both_ends(dashed: DashedLine) {
  spec line = dashed.line
  claim dashed.lights(line.x0, line.y0), dashed.lights(line.x1, line.y1)
}

// The count that dashes are measured by is 0 at the first end, changes by 1 between pixels that
// touch, and is different for each pixel. So a dash has as many pixels however the line slants.
pub proof fn steps_count_a_lines_pixels(line: Line, x: Int, y: Int, other_x: Int, other_y: Int) {
  require line.lights(x, y), line.lights(other_x, other_y)
  claim line.steps_to(line.x0, line.y0) == 0
  claim distance(line.steps_to(x, y), line.steps_to(other_x, other_y))
    == max(distance(x, other_x), distance(y, other_y))

  // Each of the three distances is along the line's longer axis.
  line_rises_slowly(line, x, y, other_x, other_y)
  line_rises_slowly(line, x, y, line.x0, line.y0)
  line_rises_slowly(line, other_x, other_y, line.x0, line.y0)
}

pub proof fn an_ellipse_has_its_tips(ellipse: Ellipse) {
  spec (x, y, a, b) = (ellipse.x, ellipse.y, ellipse.x_radius, ellipse.y_radius)
  claim ellipse.lights(x - a, y), ellipse.lights(x + a, y)
  claim ellipse.lights(x, y - b), ellipse.lights(x, y + b)
}

// The curve with radii a and b never crosses column u half way between two pixels. With the radii
// swapped, the same goes for a row.
pub proof fn whole_radii_give_no_tie(a: Int, b: Int, u: Int, v: Int) {
  require a >= 1, b >= 1
  claim excess(a, b, 2 * u, 2 * v + 1) != 0

  no_point_is_half_way(a, b, u, 2 * v + 1)
}

// Each of an ellipse's pixels is joined to the tips at both ends of its quarter. A tip is in two
// quarters, so they make one ring.
pub proof fn an_ellipse_has_no_breaks(ellipse: Ellipse, x: Int, y: Int, x_side: Int, y_side: Int) {
  require x_side == -1 or x_side == 1, y_side == -1 or y_side == 1
  require ellipse.lights(x, y), x_side * x >= x_side * ellipse.x, y_side * y >= y_side * ellipse.y

  spec shape = Shape.ellipse(ellipse)
  claim shape.joins(x, y, ellipse.x + x_side * ellipse.x_radius, ellipse.y)
  claim shape.joins(x, y, ellipse.x, ellipse.y + y_side * ellipse.y_radius)

  // The reason is the same for each tip.
  ellipse_joins_tip(ellipse, x, y, ellipse.x + x_side * ellipse.x_radius, ellipse.y)
  ellipse_joins_tip(ellipse, x, y, ellipse.x, ellipse.y + y_side * ellipse.y_radius)
}

// Paint can't leak out: any path along rows and columns, from the centre to a pixel that's beyond
// the tips, has to cross the outline.
pub proof fn an_ellipse_is_closed(ellipse: Ellipse, path: [(Int, Int)]) {
  require path.size >= 1, path[0].0 == ellipse.x, path[0].1 == ellipse.y
  require every i in 1..path.size { shares_a_side(path[i - 1], path[i]) }
  require distance(ellipse.x, path[path.size - 1].0) > ellipse.x_radius
    or distance(ellipse.y, path[path.size - 1].1) > ellipse.y_radius
  claim any i in 0..path.size { ellipse.lights(path[i].0, path[i].1) }

  path_stays_inside(ellipse, path, path.size - 1)
}

pub spec fn shares_a_side(pixel: (Int, Int), other: (Int, Int)) -> Bool {
  distance(pixel.0, other.0) + distance(pixel.1, other.1) == 1
}

pub proof fn a_solid_ellipse_has_its_outline(ellipse: Ellipse, x: Int, y: Int) {
  claim if ellipse.lights(x, y) { ellipse.fills(x, y) }
}

// A line has no breaks, so the thinnest needle reaches its tip.
pub proof fn a_triangle_has_its_sides(triangle: Triangle, side: Line, x: Int, y: Int) {
  require is_corner(triangle, side.x0, side.y0), is_corner(triangle, side.x1, side.y1)
  claim if side.lights(x, y) { triangle.is_on_side(x, y) and triangle.lights(x, y) }

  ends_decide_line(triangle.sides().0, side, x, y)
  ends_decide_line(triangle.sides().1, side, x, y)
  ends_decide_line(triangle.sides().2, side, x, y)
}

pub spec fn is_corner(triangle: Triangle, x: Int, y: Int) -> Bool {
  (x == triangle.x0 and y == triangle.y0)
    or (x == triangle.x1 and y == triangle.y1)
    or (x == triangle.x2 and y == triangle.y2)
}

// If two triangles have the same corners, this goes both ways.
pub proof fn corners_can_come_in_any_order(triangle: Triangle, other: Triangle, x: Int, y: Int) {
  require is_corner(other, triangle.x0, triangle.y0), is_corner(other, triangle.x1, triangle.y1)
  require is_corner(other, triangle.x2, triangle.y2)
  claim if triangle.lights(x, y) { other.lights(x, y) }

  prove every column: Int {
    if triangle.is_on_side(column, y) { other.is_on_side(column, y) }
  } by {
    // The reason is the same for each side.
    a_triangle_has_its_sides(other, triangle.sides().0, column, y)
    a_triangle_has_its_sides(other, triangle.sides().1, column, y)
    a_triangle_has_its_sides(other, triangle.sides().2, column, y)
  }
}

// Bounds that were too large would give the right pixels, and make every patch slower to redraw.
// Each edge of these touches one of the shape's ends or tips.
pub proof fn bounds_are_tight(line: Line, ellipse: Ellipse, rect: Rect) {
  claim if rect.holds(line.x0, line.y0) and rect.holds(line.x1, line.y1) {
    is_within(line.bounds(), rect)
  }

  spec (x, y, a, b) = (ellipse.x, ellipse.y, ellipse.x_radius, ellipse.y_radius)
  spec holds_sides = rect.holds(x - a, y) and rect.holds(x + a, y)
  claim if holds_sides and rect.holds(x, y - b) and rect.holds(x, y + b) {
    is_within(ellipse.bounds(), rect)
  }
}

pub proof fn solid_bounds_are_not_too_large(
  triangle: Triangle,
  ring: Ring,
  sector: Sector,
  rect: Rect,
) {
  spec holds_two = rect.holds(triangle.x0, triangle.y0) and rect.holds(triangle.x1, triangle.y1)
  claim if holds_two and rect.holds(triangle.x2, triangle.y2) { is_within(triangle.bounds(), rect) }
  claim is_within(ring.bounds(), ring.outer.bounds())
  claim is_within(sector.bounds(), sector.outer.bounds())
}

pub proof fn a_union_is_tight(first: Rect, second: Rect, rect: Rect) {
  require is_within(first, rect), is_within(second, rect)
  claim is_within(first.union(second), rect)
}

// Says whether all of one rectangle's pixels are in another.
pub spec fn is_within(inner: Rect, outer: Rect) -> Bool {
  inner.right <= inner.left
    or inner.bottom <= inner.top
    or (outer.holds(inner.left, inner.top) and outer.holds(inner.right - 1, inner.bottom - 1))
}

// The claims on `new` use the package's constants, so they'd still hold if one of those slipped.
pub proof fn the_limits_are_as_documented() {
  claim max_coordinate == 1_000_000_000, max_radius == 500_000, max_stride == 2_000_000_001
  claim max_dash_length == 1_000_000
}

// So a buffer is only too short if it lacks one of the frame's pixels.
pub proof fn a_buffer_ends_with_the_last_pixel(patch: Patch) {
  spec last = patch.index_for(patch.frame.right - 1, patch.frame.bottom - 1)
  claim patch.buffer_size() == if patch.frame.is_empty() { 0 } else { last + 1 }
}

// Inside its rectangle a patch gets what a full redraw gives, and outside it nothing changes.
pub fn redraw_both_ways(
  screen: Patch,
  rect: Rect,
  edit full: [Color],
  edit patched: [Color],
  line: Line,
  ellipse: Ellipse,
  colors: (Color, Color),
) {
  require full.size >= screen.buffer_size(), full == patched
  claim every i in 0..patched.size {
    patched[i]
      == if rect.holds(screen.x_at(i), screen.y_at(i)) { full[i] } else { (old patched)[i] }
  }

  claim every i in 0..full.size {
    if ellipse.paints(screen, i) {
      full[i] == colors.1
    } else {
      full[i] == if line.paints(screen, i) { colors.0 } else { (old full)[i] }
    }
  }

  screen.draw_line(edit full, line, colors.0)
  screen.draw_ellipse(edit full, ellipse, colors.1)

  patch = screen.clip(rect)
  patch.draw_line(edit patched, line, colors.0)
  patch.draw_ellipse(edit patched, ellipse, colors.1)
}
