import patchdraw { Coordinate, Ellipse, OutOfRange, Patch, Rect, Ring, max_radius }
import random
import ./checks { check_every_patch, check_patch, check_tile, picture_in, picture_of_pieces }
import ./jobs { Job }
import ./pictures { ink, paper, picture }
import ./places { Extent, Small, SmallRect, frames_on, padded_screen }
import ./plain { ring_in }

fn round_ring(radius: Int, hole: Int) -> Job {
  :ring(Ring(Ellipse(0, 0, radius, radius), hole, hole))
}

test "rings and the solid ellipse inside them fit together" {
  pieces = [
    round_ring(4, 3),
    round_ring(3, 1),
    Job.solid_ellipse(Ellipse(0, 0, 1, 1)),
    round_ring(4, 4),
  ]
  expect picture_of_pieces(pieces, Rect(-4, -4, 5, 5)) == """
    ...aaa...
    .aabbbaa.
    .abbbbba.
    abbbcbbba
    abbcccbba
    abbbcbbba
    .abbbbba.
    .aabbbaa.
    ...aaa...
    """
}

test "a thin ring of the largest size is exact" {
  frame = Rect(299_997, -400_002, 300_005, -399_996)
  expect picture_in(round_ring(500_000, 499_997), frame) == """
    #.......
    ###.....
    ####....
    #####...
    ..#####.
    ...#####
    """
}

test "the smallest hole removes one pixel" {
  expect picture_in(round_ring(1, 0), Rect(-1, -1, 2, 2)) == ".#.\n#.#\n.#."
}

test "a thin ring on a flat oval has breaks, which its outline closes" {
  (screen, ring) = (Patch(Rect(-9, -3, 10, 4)), Ring(Ellipse(0, 0, 9, 3), 8, 2))
  expect picture_in(:ring(ring), screen.frame) == """
    .....#########.....
    ..##...........##..
    .#...............#.
    #.................#
    .#...............#.
    ..##...........##..
    .....#########.....
    """

  var pixels = Job.ring(ring).drawn(screen)
  screen.draw_ellipse(edit pixels, ring.outer, ink)
  expect picture(pixels, screen.stride) == """
    .....#########.....
    ..###.........###..
    .#...............#.
    #.................#
    .#...............#.
    ..###.........###..
    .....#########.....
    """
}

test "a flattened ring is a line without its middle" {
  expect picture_in(:ring(Ring(Ellipse(0, 0, 4, 0), 1, 0)), Rect(-4, 0, 5, 1)) == "###...###"
}

test "a rim has none of the pinholes that its circles leave" {
  screen = Patch(Rect(-167, -167, 168, 168))
  rim = round_ring(167, 159).drawn(screen)
  var circles = Job.ellipse(Ellipse(0, 0, 160, 160)).drawn(screen)
  for radius in 161..=167 {
    screen.draw_ellipse(edit circles, Ellipse(0, 0, radius, radius), ink)
  }

  expect rim.count(pixel => pixel == ink) == 8208
  expect circles.count(pixel => pixel == ink) == 8208 - 808
  for at, pixel in circles { expect pixel == paper or rim[at] == ink }
}

test "every small ring matches the slow way in every patch" {
  screen = Patch(Rect(-1, -1, 4, 4), stride: 6)
  (a, b) = (each(0..=3), each(0..=3))
  ring = Ring(Ellipse(0, 0, a, b), each(0..=a), each(0..=b))
  check_every_patch(:ring(ring), screen, ring_in(screen.frame, ring))
}

test "any patch of a ring matches the slow way" (
  centre: (Small, Small),
  a: (Extent, Extent),
  b: (Extent, Extent),
  clip: SmallRect,
) {
  outer = Ellipse(centre.0, centre.1, max(a.0, a.1), max(b.0, b.1))
  ring = Ring(outer, min(a.0, a.1), min(b.0, b.1))
  expect ring.bounds() == outer.bounds()
  check_patch(:ring(ring), padded_screen(), clip.rect(), ring_in(clip.rect(), ring))
}

test "a tile on either edge of a huge ring is exact" (seed: u64, x: Coordinate, y: Coordinate) {
  var rng = random.new(seed)
  radii = List.filled_by(2, _ => rng.below((max_radius >> rng.below(16)) + 1))
  hole = radii.map(radius => radius - rng.below((radius >> rng.below(20)) + 1))
  ring = Ring(Ellipse(x, y, radii[0], radii[1]), hole[0], hole[1])
  for frame in frames_on(if rng.below(2) == 0 { ring.outer } else { ring.hole }) {
    check_tile(:ring(ring), frame)
  }
}

test "a hole's radius is refused unless it's from 0 to the matching outer radius" {
  outer = Ellipse(0, 0, 5, 3)
  expect Ring(outer, 2, 4) fails :hole_radius(4)
  expect Ring(outer, -1, 2) fails :hole_radius(-1)

  bad = each(-1, 6, max_radius + 1, Int.min_value(), Int.max_value())
  expect Ring(outer, bad, 3) fails :hole_radius(n) and n == bad
  expect Ring(outer, 5, bad) fails :hole_radius(n) and n == bad
  expect "{OutOfRange.hole_radius(4)}" == "the hole's radius 4 isn't between 0 and the outer radius"
}
