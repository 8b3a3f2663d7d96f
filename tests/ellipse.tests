import patchdraw { Coordinate, Ellipse, Patch, Radius, Rect, max_coordinate, max_radius }
import random
import ./checks { check_every_patch, check_patch, check_tile, picture_of }
import ./jobs { Job }
import ./pictures { blank, ink }
import ./places { Extent, NearTie, Small, SmallRect, frames_on, near_ties, padded_screen }
import ./plain { inked, points_in, whole_ellipse }

fn outline(x_radius: Int, y_radius: Int) -> Job { :ellipse(Ellipse(7, -3, x_radius, y_radius)) }

test "an ellipse has the pixel nearest to it in each column and each row" {
  expect picture_of(outline(5, 3)) == """
    ...#####...
    .##.....##.
    #.........#
    #.........#
    #.........#
    .##.....##.
    ...#####...
    """
}

test "a thin ellipse reaches its tips" {
  expect picture_of(outline(10, 1)) == """
    ..#################..
    ##.................##
    ..#################..
    """
}

test "a flattened ellipse is a line or a single pixel" {
  expect picture_of(outline(2, 0)) == "#####"
  expect picture_of(outline(0, 1)) == "#\n#\n#"
  expect picture_of(outline(0, 0)) == "#"
}

test "every small ellipse matches the whole ellipse in every patch" {
  screen = Patch(Rect(-2, -2, 6, 6), stride: 9)
  ellipse = Ellipse(0, 0, each(0..=6), each(0..=6))
  check_every_patch(:ellipse(ellipse), screen, whole_ellipse(ellipse))
}

test "an ellipse that just fits in the patch, or just doesn't, matches the whole ellipse" {
  radii = [1, 2, 3, 8, 21]
  ellipse = Ellipse(3, -2, each(radii), each(radii))
  screen = Patch(Rect(-20, -25, 26, 21), stride: 49)
  Rect { left, top, right, bottom } = ellipse.bounds()
  [l, t, r, b] = each([0, 0, 0, 0], [1, 0, 0, 0], [0, 1, 0, 0], [0, 0, 1, 0], [0, 0, 0, 1])
  clip = Rect(left + l, top + t, right - r, bottom - b)
  check_patch(:ellipse(ellipse), screen, clip, whole_ellipse(ellipse))
}

test "any patch matches the whole ellipse" (
  centre: (Small, Small),
  radii: (Extent, Extent),
  clip: SmallRect,
) {
  ellipse = Ellipse(centre.0, centre.1, radii.0, radii.1)
  check_patch(:ellipse(ellipse), padded_screen(), clip.rect(), whole_ellipse(ellipse))
}

test "tiles join without a seam" {
  radii = [1, 2, 4, 11, 24, 37]
  ellipse = Ellipse(3, -2, each(radii), each(radii))
  screen = Patch(Rect(-42, -42, 42, 42))
  size = each(1, 3, 7)
  var pixels = blank(screen)
  for top in -42..42 by size {
    for left in -42..42 by size {
      screen.clip(Rect(left, top, left + size, top + size)).draw_ellipse(edit pixels, ellipse, ink)
    }
  }

  expect pixels == inked(screen, screen.frame, whole_ellipse(ellipse))
}

// Returns the pixels that can be reached from one, by steps to a neighbour that isn't a wall.
fn flood(
  frame: Rect,
  start: (Int, Int),
  corners: Bool,
  is_wall: fn(Int, Int) -> Bool,
) -> Set<(Int, Int)> {
  var seen = Set.of([start]), waiting: List<(Int, Int)> = [start]
  while waiting.pop() is some((x, y)) {
    for (column, row) in points_in(Rect(x - 1, y - 1, x + 2, y + 2).intersection(frame)) {
      is_neighbour = corners or column == x or row == y
      if is_neighbour and not is_wall(column, row) and not seen.has((column, row)) {
        seen.add((column, row))
        waiting.push((column, row))
      }
    }
  }

  seen
}

// This doesn't use the rule for choosing pixels, so it would catch a fault in the rule itself.
test "an outline is one piece that joins its four tips, and paint can't leak out of it" {
  radii = [0, 1, 2, 3, 4, 7, 18, 40]
  (a, b) = (each(radii), each(radii))
  screen = Patch(Rect(-a - 1, -b - 1, a + 2, b + 2))
  pixels = Job.ellipse(Ellipse(0, 0, a, b)).drawn(screen)
  piece = flood(screen.frame, (a, 0), true, (x, y) => pixels[screen.index_of(x, y)] != ink)
  expect piece.size == pixels.count(pixel => pixel == ink)
  expect [(-a, 0), (0, b), (0, -b)].all(tip => piece.has(tip))
  expect not flood(screen.frame, (a + 1, 0), false, (x, y) => piece.has((x, y))).has((0, 0))
}

test "a tile of a huge ellipse is exact" (seed: u64, x: Coordinate, y: Coordinate) {
  var rng = random.new(seed)
  radii: List<Radius> = List.filled_by(2, _ => rng.below((max_radius >> rng.below(16)) + 1))
  ellipse = Ellipse(x, y, radii[0], radii[1])
  for frame in frames_on(ellipse) { check_tile(:ellipse(ellipse), frame) }
}

test "a tile of the largest and thinnest ellipses is exact, at the range's corners" {
  radii = [0, 1, 2, 707, max_radius - 1, max_radius]
  edges = [-max_coordinate, max_coordinate]
  ellipse = Ellipse(each(edges), each(edges), each(radii), each(radii))
  for frame in frames_on(ellipse) { check_tile(:ellipse(ellipse), frame) }
}

test "a tile is exact where floats can't tell where the outline enters it" {
  NearTie { a, b, u, v } = each(near_ties())
  (ellipse, frame) = each(
    (Ellipse(0, 0, a, b), Rect(u, v - 3, u + 4, v + 4)),
    (Ellipse(0, 0, b, a), Rect(v - 3, u - 3, v + 4, u + 1)),
  )

  check_tile(:ellipse(ellipse), frame)
}

test "a centre or a radius that's out of range is refused" {
  far = each(max_coordinate + 1, -max_coordinate - 1, Int.min_value())
  expect Ellipse(far, 0, 1, 1) fails :coordinate(n) and n == far
  expect Ellipse(0, far, 1, 1) fails :coordinate(n) and n == far

  bad = each(-1, max_radius + 1, Int.max_value())
  expect Ellipse(0, 0, bad, 1) fails :radius(n) and n == bad
  expect Ellipse(0, 0, 1, bad) fails :radius(n) and n == bad
}
