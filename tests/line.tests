import patchdraw { Color, Line, Patch, Rect, max_coordinate }
import random
import ./pictures { blank, ink, picture }
import ./places { Small, SmallRect, frame_along, padded_screen }
import ./plain { inked, is_on_line, points_in, rects_in, whole_line }

fn drawn(patch: Patch, line: Line) -> List<Color> {
  var pixels = blank(patch)
  patch.draw_line(edit pixels, line, ink)
  pixels
}

fn picture_of(line: Line) -> Text {
  screen = Patch(line.bounds())
  picture(drawn(screen, line), screen.stride)
}

test "a line has the pixel nearest to it in each column, and both ends" {
  expect picture_of(Line(0, 0, 7, 2)) == """
    ##......
    ..####..
    ......##
    """
}

test "a tie goes down or to the right, whichever end comes first" {
  expect picture_of(each(Line(0, 0, 2, 1), Line(2, 1, 0, 0))) == "#..\n.##"
  expect picture_of(each(Line(0, 1, 2, 0), Line(2, 0, 0, 1))) == "..#\n##."
  expect picture_of(each(Line(0, 0, 1, 2), Line(1, 2, 0, 0))) == "#.\n.#\n.#"
  expect picture_of(each(Line(1, 0, 0, 2), Line(0, 2, 1, 0))) == ".#\n.#\n#."
}

test "a line can be level, upright or a single pixel" {
  expect picture_of(Line(5, -1, 3, -1)) == "###"
  expect picture_of(Line(5, 1, 5, -1)) == "#\n#\n#"
  expect picture_of(Line(5, 5, 5, 5)) == "#"
}

test "every short line matches the whole line in every patch" {
  screen = Patch(Rect(-1, -1, 4, 4), stride: 6)
  line = Line(each(-2, 0), each(1, 4), each(-2..6), each(-3..5))
  points = whole_line(line)
  for clip in rects_in(screen.frame) {
    expect drawn(screen.clip(clip), line) == inked(screen, clip, points)
  }
}

test "a line that's wholly in the patch matches the whole line" {
  screen = Patch(Rect(-18, -18, 19, 19), stride: 40)
  line = Line(1, 0, each(-18..=18), each(-17, -16, -6, -1, 0, 1, 4, 15, 18))
  expect drawn(screen, line) == inked(screen, screen.frame, whole_line(line))
}

test "any patch matches the whole line" (from: (Small, Small), to: (i8, i8), clip: SmallRect) {
  screen = padded_screen()
  line = Line(from.0, from.1, to.0, to.1)
  expect drawn(screen.clip(clip.rect()), line) == inked(screen, clip.rect(), whole_line(line))
}

// Checks a tile at each end of the line, and at some places along it.
fn check_tiles_along(line: Line) {
  for share in [0, 1, 333_333, 500_000, 876_543, 1_000_000] {
    tile = Patch(frame_along(line, share, 1_000_000))
    points = points_in(tile.frame).filter(((column, row)) => is_on_line(line, column, row))
    expect not points.is_empty()
    expect drawn(tile, line) == inked(tile, tile.frame, points)
  }
}

test "a tile of a huge line is exact" (seed: u64) {
  var rng = random.new(seed)
  for reach in [max_coordinate, max_coordinate >> rng.below(28)] {
    ends = List.filled_by(4, _ => rng.below(2 * reach + 1) - reach)
    check_tiles_along(Line(ends[0], ends[1], ends[2], ends[3]))
  }
}

test "a tile of a line between the range's edges is exact" {
  edges = [-max_coordinate, 1 - max_coordinate, 0, max_coordinate]
  check_tiles_along(Line(each(edges), each(edges), each(edges), each(edges)))
}

test "an end that's out of range is refused" {
  bad = each(max_coordinate + 1, -max_coordinate - 1, Int.max_value(), Int.min_value())
  var ends = [0; 4]
  ends[each(0..4)] = bad
  expect Line(ends[0], ends[1], ends[2], ends[3]) fails :coordinate(n) and n == bad
}
