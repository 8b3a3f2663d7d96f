import patchdraw {
  Color, DashedLine, Line, OutOfRange, Patch, Rect, max_coordinate, max_dash_length,
}
import random
import ./checks { check_every_patch, check_patch, check_tile, picture_of }
import ./jobs { Job }
import ./pictures { blank, picture }
import ./places { Small, SmallRect, frame_along, padded_screen }
import ./plain { whole_dashed_line }

type ShortLength = Int where 1 <= it <= 20

fn dashes_on(line: Line, dash: Int, gap: Int) -> Text {
  dashed = DashedLine(line, dash, gap)
  expect dashed.bounds() == line.bounds()
  picture_of(:dashed_line(dashed))
}

test "dashes and gaps take turns, from the line's first end" {
  expect dashes_on(Line(0, 0, 12, 0), 3, 2) == "###..###..###"
  expect dashes_on(Line(0, 0, 11, 0), 3, 2) == "###..###..##"
  expect dashes_on(Line(11, 0, 0, 0), 3, 2) == "##..###..###"
}

test "the lengths are counted in the line's own pixels, however it slants" {
  expect dashes_on(Line(0, 0, 10, 5), 2, 1) == """
    #..........
    .#.........
    ...##......
    ......#....
    .......#...
    .........##
    """

  expect dashes_on(Line(2, 6, 0, 0), 1, 2) == """
    #..
    ...
    ...
    .#.
    ...
    ...
    ..#
    """
}

test "what's underneath shows through a gap" {
  (screen, line) = (Patch(Rect(0, 0, 7, 1)), Line(0, 0, 6, 0))
  (a, b) = (Color(1), Color(2))
  var pixels = blank(screen)
  screen.draw_line(edit pixels, line, a)
  screen.draw_dashed_line(edit pixels, DashedLine(line, 1, 1), b)
  expect pixels == [b, a, b, a, b, a, b]
}

test "a line that's shorter than its first dash is whole" {
  expect dashes_on(Line(0, 0, 3, 3), 1_000_000, 1_000_000) == "#...\n.#..\n..#.\n...#"
  expect dashes_on(Line(5, 5, 5, 5), 1_000_000, 1_000_000) == "#"
}

test "a dashed line reaches its last pixel, even if that falls in a gap" {
  expect dashes_on(Line(0, 0, 9, 0), 3, 2) == "###..###.#"
  expect dashes_on(Line(0, 0, 8, 0), 3, 2) == "###..####"
  expect dashes_on(Line(0, 0, 3, 0), 3, 2) == "####"
  expect dashes_on(Line(9, 0, 0, 0), 3, 2) == "#.###..###"
  expect dashes_on(Line(0, 3, 2, 0), 1, 1_000_000) == "..#\n...\n...\n#.."
}

test "a patch that has only the last gap gets the last pixel" {
  patch = Patch(Rect(0, 0, 10, 1)).clip(Rect(8, 0, 10, 1))
  job = Job.dashed_line(DashedLine(Line(0, 0, 9, 0), 3, 2))
  expect picture(job.drawn(patch), patch.stride) == ".........#"
}

test "every short dashed line matches the whole one in every patch" {
  screen = Patch(Rect(-1, -1, 3, 3), stride: 6)
  line = Line(each(-2, 0), each(1, 4), each(-2..5), each(-3..4))
  (dash, gap) = each((1, 1), (2, 1), (1, 3), (3, 2))
  dashed = DashedLine(line, dash, gap)
  check_every_patch(:dashed_line(dashed), screen, whole_dashed_line(dashed))
}

test "any patch matches the whole dashed line" (
  from: (i8, i8),
  to: (Small, Small),
  dash: ShortLength,
  gap: ShortLength,
  clip: SmallRect,
) {
  dashed = DashedLine(Line(from.0, from.1, to.0, to.1), dash, gap)
  check_patch(:dashed_line(dashed), padded_screen(), clip.rect(), whole_dashed_line(dashed))
}

// Checks a tile at each end of the line, and at each end of some dashes along it.
fn check_tiles_along(dashed: DashedLine) {
  (line, period) = (dashed.line, dashed.dash + dashed.gap)
  (width, height) = (line.x1 - line.x0, line.y1 - line.y0)
  length = max(max(width.abs(), height.abs()), 1)
  var places: List<Int> = [length]
  for percent in [0, 37, 100] {
    start = length * percent / 100 / period * period
    places.extend([start, min(start + dashed.dash, length)])
  }

  for steps in places {
    check_tile(:dashed_line(dashed), frame_along(line, steps, length))
  }
}

test "a tile of a huge dashed line is exact" (seed: u64) {
  var rng = random.new(seed)
  reach = max_coordinate >> rng.below(20)
  ends = List.filled_by(4, _ => rng.below(2 * reach + 1) - reach)
  lengths = List.filled_by(2, _ => 1 + rng.below(max_dash_length >> rng.below(20)))
  check_tiles_along(DashedLine(Line(ends[0], ends[1], ends[2], ends[3]), lengths[0], lengths[1]))
}

test "a tile of a dashed line between the range's edges is exact" {
  edges = [-max_coordinate, 0, max_coordinate]
  line = Line(each(edges), each(edges), each(edges), each(edges))
  check_tiles_along(DashedLine(line, each(1, max_dash_length), each(1, max_dash_length)))
}

test "a length is refused unless it's from 1 to 1,000,000" {
  line = Line(0, 0, 12, 0)
  expect DashedLine(line, 0, 2) fails :dash_length(0)
  expect DashedLine(line, 3, -1) fails :gap_length(-1)
  expect DashedLine(line, 3, 1_000_001) fails :gap_length(1_000_001)

  bad = each(0, -1, 1_000_001, Int.min_value(), Int.max_value())
  expect DashedLine(line, bad, each(2, -7)) fails :dash_length(n) and n == bad
  expect DashedLine(line, 3, bad) fails :gap_length(n) and n == bad
  expect "{OutOfRange.dash_length(0)}" == "the dash's length 0 isn't between 1 and 1000000"
  expect "{OutOfRange.gap_length(-1)}" == "the gap's length -1 isn't between 1 and 1000000"
}
