// Where the tests draw: small rectangles, and the places on a large shape that are worth a look.
import patchdraw { Ellipse, Line, Patch, Rect, max_coordinate }
import ./plain { nearest_height }

// Every pixel that a frame can hold.
pub const plane = Rect(-max_coordinate, -max_coordinate, max_coordinate + 1, max_coordinate + 1)

// A rectangle near (0, 0), which may be empty.
pub data SmallRect { left: Small, top: Small, width: Extent, height: Extent }
pub type Small = Int where -40 <= it <= 40
pub type Extent = Int where 0 <= it <= 50

pub fn SmallRect.rect(self) -> Rect { Rect(@left, @top, @left + @width, @top + @height) }

// Returns a screen whose rows are padded, and which a SmallRect may overlap on any side.
pub fn padded_screen() -> Patch { Patch(Rect(-30, -25, 30, 35), stride: 64) }

// Returns a small frame around a pixel, without the part that's out of range.
pub fn frame_around(x: Int, y: Int) -> Rect { Rect(x - 6, y - 6, x + 7, y + 7).intersection(plane) }

// Returns a pixel on a line or beside it, which is `part / whole` of the way from its first end.
pub fn point_along(line: Line, part: Int, whole: Int) -> (Int, Int) {
  (line.x0 + (line.x1 - line.x0) * part / whole, line.y0 + (line.y1 - line.y0) * part / whole)
}

pub fn frame_along(line: Line, part: Int, whole: Int) -> Rect {
  (x, y) = point_along(line, part, whole)
  frame_around(x, y)
}

// Returns small frames on an outline, at its tips and between them in each quarter, but none that's
// out of range. They're picked by column and by row, so a tall ellipse gets as many as a wide one.
pub fn frames_on(ellipse: Ellipse) -> List<Rect> {
  (a, b) = (ellipse.x_radius, ellipse.y_radius)
  var frames = List<Rect>()
  for share in [0, 500, 707, 866, 999, 1000] {
    (u, v) = (a * share / 1000, b * share / 1000)
    for (across, down) in [(u, nearest_height(a, b, u)), (nearest_height(b, a, v), v)] {
      for (x_side, y_side) in [(1, 1), (-1, 1), (1, -1), (-1, -1)] {
        (x, y) = (ellipse.x + x_side * across, ellipse.y + y_side * down)
        if plane.has(x, y) { frames.push_unique(frame_around(x, y)) }
      }
    }
  }

  frames
}

// In column u, the curve with radii a and b is so near half way between two pixels that F64 picks
// the wrong one. The right one is at v. With the radii swapped, the same goes for row u.
pub data NearTie { a: Int, b: Int, u: Int, v: Int }

pub fn near_ties() -> List<NearTie> {
  [(397_780, 330_411, 126_910), (344_811, 250_209, 240_587), (447_226, 341_814, 109_353)].map(
    ((a, b, u)) => NearTie { a, b, u, v: nearest_height(a, b, u) }
  )
}
