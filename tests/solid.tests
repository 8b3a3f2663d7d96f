import patchdraw { Coordinate, Ellipse, Patch, Rect, max_coordinate, max_radius }
import random
import ./checks { check_every_patch, check_patch, check_tile, picture_in }
import ./places { Extent, NearTie, Small, SmallRect, frames_on, near_ties, padded_screen }
import ./plain { filled_in, solid_ellipse_in, whole_ellipse }

test "a solid ellipse has each row of its outline, from end to end" {
  ellipse = Ellipse(0, 0, 5, 2)
  expect ellipse.bounds() == Rect(-5, -2, 6, 3)
  expect picture_in(:solid_ellipse(ellipse), Rect(-5, -2, 6, 3)) == """
    ..#######..
    .#########.
    ###########
    .#########.
    ..#######..
    """
}

test "a solid ellipse may go beyond the coordinate range, so long as its centre doesn't" {
  ellipse = Ellipse(1_000_000_000, 1_000_000_000, 3, 2)
  expect ellipse.bounds() == Rect(999_999_997, 999_999_998, 1_000_000_004, 1_000_000_003)

  frame = Rect(999_999_997, 999_999_997, 1_000_000_001, 1_000_000_001)
  expect picture_in(:solid_ellipse(ellipse), frame) == """
    ....
    ..##
    ####
    ####
    """
}

test "every small solid ellipse matches the slow way in every patch" {
  screen = Patch(Rect(-2, -2, 5, 5), stride: 9)
  ellipse = Ellipse(0, 0, each(0..=5), each(0..=5))
  check_every_patch(:solid_ellipse(ellipse), screen, solid_ellipse_in(screen.frame, ellipse))
}

test "any patch of a solid ellipse matches the whole outline, filled in" (
  centre: (Small, Small),
  radii: (Extent, Extent),
  clip: SmallRect,
) {
  ellipse = Ellipse(centre.0, centre.1, radii.0, radii.1)
  points = filled_in(whole_ellipse(ellipse))
  check_patch(:solid_ellipse(ellipse), padded_screen(), clip.rect(), points)
}

test "a tile of a huge solid ellipse is exact" (seed: u64, x: Coordinate, y: Coordinate) {
  var rng = random.new(seed)
  radii = List.filled_by(2, _ => rng.below((max_radius >> rng.below(16)) + 1))
  ellipse = Ellipse(x, y, radii[0], radii[1])
  for frame in frames_on(ellipse) { check_tile(:solid_ellipse(ellipse), frame) }
}

test "a tile of the largest and thinnest solid ellipses is exact, at the range's corners" {
  radii = [0, 1, 2, 707, max_radius]
  edges = [-max_coordinate, max_coordinate]
  ellipse = Ellipse(each(edges), each(edges), each(radii), each(radii))
  for frame in frames_on(ellipse) { check_tile(:solid_ellipse(ellipse), frame) }
}

test "a solid ellipse is exact where floats can't tell where a row ends" {
  NearTie { a, b, u, v } = each(near_ties())
  check_tile(:solid_ellipse(Ellipse(0, 0, b, a)), Rect(v - 3, u - 3, v + 4, u + 4))
}
