import patchdraw { Line, Patch, Rect, Triangle, max_coordinate }
import random
import ./checks { check_every_patch, check_patch, check_tile, picture_in }
import ./jobs { Job }
import ./places { Small, SmallRect, frame_along, padded_screen }
import ./plain { points_in, sides_of, whole_triangle }

test "a triangle has each row of its three lines from end to end, in any order" {
  corners = [(0, 2), (1, 4), (10, 0)]
  (i, j, k) = each((0, 1, 2), (0, 2, 1), (1, 0, 2), (1, 2, 0), (2, 0, 1), (2, 1, 0))
  (p, q, r) = (corners[i], corners[j], corners[k])
  triangle = Triangle(p.0, p.1, q.0, q.1, r.0, r.1)
  expect triangle.bounds() == Rect(0, 0, 11, 5)
  expect picture_in(:triangle(triangle), Rect(0, 0, 11, 5)) == """
    ........###
    ...######..
    #######....
    .####......
    .##........
    """
}

test "the long side of the largest triangle is exact" {
  far = 1_000_000_000
  triangle = Triangle(-far, -far, far, far - 1, -far, far)
  expect picture_in(:triangle(triangle), Rect(-2, -2, 3, 3)) == """
    #....
    ##...
    ####.
    #####
    #####
    """
}

test "a triangle whose corners coincide is a line or a single pixel" {
  screen = Patch(Rect(-5, -5, 6, 6))
  (x, y) = (each(-4..=4), each(-4..=4))
  expect Job.triangle(Triangle(0, 0, x, y, x, y)).drawn(screen)
    == Job.line(Line(0, 0, x, y)).drawn(screen)
}

test "a triangle's corners can be in line" {
  expect picture_in(:triangle(Triangle(0, 0, 2, 1, 6, 3)), Rect(0, 0, 7, 4)) == """
    #......
    .##....
    ...##..
    .....##
    """
}

test "every small triangle matches the slow way" {
  screen = Patch(Rect(-4, -4, 5, 5))
  (x1, y1) = (each(-3..=3), each(-3..=3))
  for (x2, y2) in points_in(screen.frame) {
    triangle = Triangle(0, 0, x1, y1, x2, y2)
    check_patch(:triangle(triangle), screen, screen.frame, whole_triangle(triangle))
  }
}

test "a thin needle matches the slow way in every patch" {
  screen = Patch(Rect(-1, -1, 5, 5), stride: 7)
  needle = each(Triangle(0, 0, 40, 13, 40, 14), Triangle(3, 4, -20, -90, -21, -90))
  check_every_patch(:triangle(needle), screen, whole_triangle(needle))
}

test "any patch matches the whole triangle" (
  p: (Small, Small),
  q: (Small, Small),
  r: (i8, i8),
  clip: SmallRect,
) {
  triangle = Triangle(p.0, p.1, q.0, q.1, r.0, r.1)
  check_patch(:triangle(triangle), padded_screen(), clip.rect(), whole_triangle(triangle))
}

// Checks a tile at each corner, and at some places along each side.
fn check_tiles_around(triangle: Triangle) {
  for side in sides_of(triangle) {
    for share in [0, 333_333, 500_000] {
      check_tile(:triangle(triangle), frame_along(side, share, 1_000_000))
    }
  }
}

test "a tile of a huge triangle is exact" (seed: u64) {
  var rng = random.new(seed)
  reach = List.filled_by(2, _ => max_coordinate >> (rng.below(2) * rng.below(30)))
  n = List.filled_by(6, i => rng.below(2 * reach[i % 2] + 1) - reach[i % 2])
  check_tiles_around(Triangle(n[0], n[1], n[2], n[3], n[4], n[5]))
}

test "a tile of a triangle between the range's edges is exact" {
  far = each(-max_coordinate, max_coordinate)
  edges = [-max_coordinate, 1 - max_coordinate, max_coordinate]
  check_tiles_around(Triangle(far, -far, each(edges), each(edges), each(edges), each(edges)))
}

test "a corner that's out of range is refused" {
  bad = each(1_000_000_001, -1_000_000_001, Int.max_value(), Int.min_value())
  var n = [0; 6]
  n[each(0..6)] = bad
  expect Triangle(n[0], n[1], n[2], n[3], n[4], n[5]) fails :coordinate(named) and named == bad
}
