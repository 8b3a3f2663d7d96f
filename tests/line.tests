import patchdraw { Line, Patch, Rect, max_coordinate }
import random
import ./checks { check_every_patch, check_patch, check_tile, picture_of }
import ./places { Small, SmallRect, frame_along, padded_screen }
import ./plain { whole_line }

test "a line has the pixel nearest to it in each column, and both ends" {
  expect picture_of(:line(Line(0, 0, 7, 2))) == """
    ##......
    ..####..
    ......##
    """
}

test "a tie goes down or to the right, whichever end comes first" {
  expect picture_of(:line(each(Line(0, 0, 2, 1), Line(2, 1, 0, 0)))) == "#..\n.##"
  expect picture_of(:line(each(Line(0, 1, 2, 0), Line(2, 0, 0, 1)))) == "..#\n##."
  expect picture_of(:line(each(Line(0, 0, 1, 2), Line(1, 2, 0, 0)))) == "#.\n.#\n.#"
  expect picture_of(:line(each(Line(1, 0, 0, 2), Line(0, 2, 1, 0)))) == ".#\n.#\n#."
}

test "a line can be level, upright or a single pixel" {
  expect picture_of(:line(Line(5, -1, 3, -1))) == "###"
  expect picture_of(:line(Line(5, 1, 5, -1))) == "#\n#\n#"
  expect picture_of(:line(Line(5, 5, 5, 5))) == "#"
}

test "every short line matches the whole line in every patch" {
  screen = Patch(Rect(-1, -1, 4, 4), stride: 6)
  line = Line(each(-2, 0), each(1, 4), each(-2..6), each(-3..5))
  check_every_patch(:line(line), screen, whole_line(line))
}

test "a line that's wholly in the patch matches the whole line" {
  screen = Patch(Rect(-18, -18, 19, 19), stride: 40)
  line = Line(1, 0, each(-18..=18), each(-17, -16, -6, -1, 0, 1, 4, 15, 18))
  check_patch(:line(line), screen, screen.frame, whole_line(line))
}

test "any patch matches the whole line" (from: (Small, Small), to: (i8, i8), clip: SmallRect) {
  line = Line(from.0, from.1, to.0, to.1)
  check_patch(:line(line), padded_screen(), clip.rect(), whole_line(line))
}

// Checks a tile at each end of the line, and at some places along it.
fn check_tiles_along(line: Line) {
  for share in [0, 1, 333_333, 500_000, 876_543, 1_000_000] {
    check_tile(:line(line), frame_along(line, share, 1_000_000))
  }
}

test "a tile of a huge line is exact" (seed: u64) {
  var rng = random.new(seed)
  for reach in [max_coordinate, max_coordinate >> rng.below(28)] {
    ends = List.filled_by(4, _ => rng.below(2 * reach + 1) - reach)
    check_tiles_along(Line(ends[0], ends[1], ends[2], ends[3]))
  }
}

test "a tile of a line between the range's edges is exact" {
  edges = [-max_coordinate, 1 - max_coordinate, 0, max_coordinate]
  check_tiles_along(Line(each(edges), each(edges), each(edges), each(edges)))
}

test "an end that's out of range is refused" {
  bad = each(max_coordinate + 1, -max_coordinate - 1, Int.max_value(), Int.min_value())
  var ends = [0; 4]
  ends[each(0..4)] = bad
  expect Line(ends[0], ends[1], ends[2], ends[3]) fails :coordinate(n) and n == bad
}
