// A triangle has its sides, whatever order its corners come in.
part of proved

// A line has no breaks, so the thinnest needle reaches its tip.
pub proof fn a_triangle_has_its_sides(triangle: Triangle, side: Line, x: Int, y: Int) {
  require is_corner(triangle, side.x0, side.y0), is_corner(triangle, side.x1, side.y1)
  claim if side.lights(x, y) { triangle.is_on_side(x, y) and triangle.lights(x, y) }

  ends_decide_line(triangle.sides().0, side, x, y)
  ends_decide_line(triangle.sides().1, side, x, y)
  ends_decide_line(triangle.sides().2, side, x, y)
}

pub spec fn is_corner(triangle: Triangle, x: Int, y: Int) -> Bool {
  (x == triangle.x0 and y == triangle.y0)
    or (x == triangle.x1 and y == triangle.y1)
    or (x == triangle.x2 and y == triangle.y2)
}

// If two triangles have the same corners, this goes both ways.
pub proof fn corners_can_come_in_any_order(triangle: Triangle, other: Triangle, x: Int, y: Int) {
  require is_corner(other, triangle.x0, triangle.y0), is_corner(other, triangle.x1, triangle.y1)
  require is_corner(other, triangle.x2, triangle.y2)
  claim if triangle.lights(x, y) { other.lights(x, y) }

  prove every column: Int {
    if triangle.is_on_side(column, y) { other.is_on_side(column, y) }
  } by {
    // The reason is the same for each side.
    a_triangle_has_its_sides(other, triangle.sides().0, column, y)
    a_triangle_has_its_sides(other, triangle.sides().1, column, y)
    a_triangle_has_its_sides(other, triangle.sides().2, column, y)  // Kept for the reader
  }
}
