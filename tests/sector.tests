import patchdraw {
  Coordinate, Ellipse, OutOfRange, Patch, Rect, Ring, Sector, max_coordinate, max_radius,
}
import random
import ./checks { check_patch, check_tile, picture_in, picture_of_pieces }
import ./jobs { Job }
import ./pictures { ink }
import ./places { Extent, Small, SmallRect, frame_around, padded_screen }
import ./plain { nearest_height, sector_in }

// These go once round, clockwise.
const compass: List<(Int, Int)> = [
  (1, 0),
  (max_coordinate, 1),
  (3, 2),
  (1, 1),
  (0, 7),
  (-1, 2),
  (-max_coordinate, 1),
  (-2, 0),
  (-max_coordinate, -1),
  (-max_coordinate, -max_coordinate),
  (0, -1),
  (2, -3),
  (max_coordinate, -1),
]

test "a sector has its first direction and not its second, and the centre lies at (1, 0)" {
  circle = Ellipse(0, 0, 3, 3)
  pieces = [
    Job.sector(Sector.of_ellipse(circle, (-1, 1), (1, 1))),
    Job.sector(Sector.of_ellipse(circle, (2, 2), (-5, 5))),
    Job.sector(Sector.of_ellipse(circle, (1, 1), (3, 3))),
  ]

  expect picture_of_pieces(pieces, Rect(-3, -3, 4, 4)) == """
    ..aaa..
    .aaaaa.
    aaaaaaa
    aaaaaaa
    aaabbaa
    .abbbb.
    ..bbb..
    """
}

test "two half turns share out the centre's row" {
  circle = Ellipse(0, 0, 2, 2)
  pieces = [
    Job.sector(Sector.of_ellipse(circle, (1, 0), (-1, 0))),
    Job.sector(Sector.of_ellipse(circle, (-1, 0), (1, 0))),
  ]

  expect picture_of_pieces(pieces, Rect(-2, -2, 3, 3)) == """
    .bbb.
    bbbbb
    bbaaa
    aaaaa
    .aaa.
    """
}

test "a sector that's a hair short of a whole turn has all of a small circle" {
  sector = Sector.of_ellipse(Ellipse(0, 0, 2, 2), (1, 0), (1_000_000_000, -1))
  expect picture_in(:sector(sector), Rect(-2, -2, 3, 3)) == """
    .###.
    #####
    #####
    #####
    .###.
    """
}

test "a sector of a ring leaves out the hole" {
  sector = Sector.of_ring(Ring(Ellipse(0, 0, 4, 4), 2, 2), (0, -1), (1, 0))
  expect picture_in(:sector(sector), Rect(-4, -4, 5, 1)) == """
    ....##...
    ....####.
    ......##.
    .......##
    .........
    """
}

test "a sector of the largest ring is exact" {
  ring = Ring(Ellipse(0, 0, 500_000, 500_000), 499_997, 499_997)
  sector = Sector.of_ring(ring, (600_000_000, -800_000_000), (1_000_000_000, 0))
  expect picture_in(:sector(sector), Rect(299_997, -400_002, 300_005, -399_996)) == """
    ........
    ........
    ...#....
    ...##...
    ..#####.
    ...#####
    """
}

test "a direction isn't stretched to suit an oval" {
  sector = Sector.of_ellipse(Ellipse(0, 0, 5, 2), (1, 0), (1, 1))
  expect picture_in(:sector(sector), Rect(0, 0, 6, 3)) == "######\n..###.\n...#.."
}

test "a sector between any two points of the compass matches the slow way" {
  (a, b) = each((6, 4), (3, 0), (0, 3), (0, 0))
  outer = Ellipse(7, -3, a, b)
  from = each(compass)
  for to in compass {
    check_tile(:sector(Sector.of_ellipse(outer, from, to)), outer.bounds())
    check_tile(:sector(Sector.of_ring(Ring(outer, a / 2, b / 2), from, to)), outer.bounds())
  }
}

test "sectors that go once round have each pixel of their shape once" (seed: u64) {
  var rng = random.new(seed)
  var stops = copy compass
  for _ in 0..rng.below(compass.size - 1) { _ = stops.remove(rng.below(stops.size)) }

  outer = Ellipse(7, -3, rng.below(9), rng.below(9))
  ring = Ring(outer, rng.below(outer.x_radius + 1), rng.below(outer.y_radius + 1))
  (screen, has_hole) = (Patch(outer.bounds()), rng.below(2) == 0)
  var counts = List.filled(screen.buffer_size(), 0)
  for position, from in stops {
    to = stops[(position + 1) % stops.size]
    sector = if has_hole {
      Sector.of_ring(ring, from, to)
    } else {
      Sector.of_ellipse(outer, from, to)
    }

    for at, pixel in Job.sector(sector).drawn(screen) { counts[at] += Int(pixel == ink) }
  }

  whole = if has_hole { Job.ring(ring) } else { Job.solid_ellipse(outer) }
  expect counts == whole.drawn(screen).map(pixel => Int(pixel == ink))
}

test "any patch of a sector matches the slow way" (
  centre: (Small, Small),
  radii: (Extent, Extent),
  from: (Small, Small),
  to: (Coordinate, Coordinate),
  clip: SmallRect,
) {
  outer = Ellipse(centre.0, centre.1, radii.0, radii.1)
  if from == (0, 0) or to == (0, 0) {
    expect Sector.of_ellipse(outer, from, to) fails :no_direction
    return
  }

  ring = Ring(outer, radii.0 / 2, radii.1 * 3 / 4)
  for sector in [Sector.of_ellipse(outer, from, to), Sector.of_ring(ring, to, from)] {
    check_patch(:sector(sector), padded_screen(), clip.rect(), sector_in(clip.rect(), sector))
  }
}

test "a tile is exact where a huge sector's side meets its rim" (seed: u64) {
  var rng = random.new(seed)
  (a, b) = (max_radius >> rng.below(3), max_radius >> rng.below(19))
  across = rng.below(2 * a + 1) - a
  down = (2 * rng.below(2) - 1) * nearest_height(a, b, across)
  outer = Ellipse(-across.sign() * max_coordinate, -down.sign() * max_coordinate, a, b)
  frame = frame_around(outer.x + across, outer.y + down)

  // This goes through that pixel, or misses it by a hair.
  side = (1999 * across + rng.below(3) - 1, 1999 * down)
  other = compass[rng.below(compass.size)]
  check_tile(:sector(Sector.of_ellipse(outer, side, other)), frame)
  check_tile(:sector(Sector.of_ring(Ring(outer, a - 3, b - 1), other, side)), frame)
}

test "a direction is refused if it's out of range, or (0, 0)" {
  ring = Ring(Ellipse(0, 0, 5, 3), 2, 1)
  far = each(1_000_000_001, -1_000_000_001, Int.min_value(), Int.max_value())
  (bad, refusal) = each(
    ((0, far), OutOfRange.coordinate(far)),
    ((far, 0), OutOfRange.coordinate(far)),
    ((0, 0), OutOfRange.no_direction),
  )

  (from, to) = each((bad, (1, 0)), ((1, 0), bad))
  expect Sector.of_ellipse(ring.outer, from, to) fails e and e == refusal
  expect Sector.of_ring(ring, from, to) fails e and e == refusal
  expect "{OutOfRange.no_direction}" == "the direction (0, 0) doesn't point anywhere"
}
