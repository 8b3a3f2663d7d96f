// An outline reaches its tips and is closed, and the solid ellipse has all of it.
part of proved

pub proof fn an_ellipse_has_its_tips(ellipse: Ellipse) {
  spec (x, y, a, b) = (ellipse.x, ellipse.y, ellipse.x_radius, ellipse.y_radius)
  claim ellipse.lights(x - a, y), ellipse.lights(x + a, y)
  claim ellipse.lights(x, y - b), ellipse.lights(x, y + b)
}

// The curve with radii a and b never crosses column u half way between two pixels. With the radii
// swapped, the same goes for a row.
pub proof fn whole_radii_give_no_tie(a: Int, b: Int, u: Int, v: Int) {
  require a >= 1, b >= 1
  claim excess(a, b, 2 * u, 2 * v + 1) != 0

  no_point_is_half_way(a, b, u, 2 * v + 1)
}

// Each of an ellipse's pixels is joined to the tips at both ends of its quarter. A tip is in two
// quarters, so they make one ring.
pub proof fn an_ellipse_has_no_breaks(ellipse: Ellipse, x: Int, y: Int, x_side: Int, y_side: Int) {
  require x_side == -1 or x_side == 1, y_side == -1 or y_side == 1
  require ellipse.lights(x, y), x_side * x >= x_side * ellipse.x, y_side * y >= y_side * ellipse.y

  spec shape = Shape.ellipse(ellipse)
  claim shape.joins(x, y, ellipse.x + x_side * ellipse.x_radius, ellipse.y)
  claim shape.joins(x, y, ellipse.x, ellipse.y + y_side * ellipse.y_radius)

  // The reason is the same for each tip.
  ellipse_joins_tip(ellipse, x, y, ellipse.x + x_side * ellipse.x_radius, ellipse.y)
  ellipse_joins_tip(ellipse, x, y, ellipse.x, ellipse.y + y_side * ellipse.y_radius)
}

// Paint can't leak out: any path along rows and columns, from the centre to a pixel that's beyond
// the tips, has to cross the outline.
pub proof fn an_ellipse_is_closed(ellipse: Ellipse, path: [(Int, Int)]) {
  require path.size >= 1, path[0].0 == ellipse.x, path[0].1 == ellipse.y
  require every i in 1..path.size { shares_a_side(path[i - 1], path[i]) }
  require distance(ellipse.x, path[path.size - 1].0) > ellipse.x_radius
    or distance(ellipse.y, path[path.size - 1].1) > ellipse.y_radius
  claim any i in 0..path.size { ellipse.lights(path[i].0, path[i].1) }

  path_stays_inside(ellipse, path, path.size - 1)
}

pub spec fn shares_a_side(pixel: (Int, Int), other: (Int, Int)) -> Bool {
  distance(pixel.0, other.0) + distance(pixel.1, other.1) == 1
}

pub proof fn a_solid_ellipse_has_its_outline(ellipse: Ellipse, x: Int, y: Int) {
  claim if ellipse.lights(x, y) { ellipse.fills(x, y) }
}
