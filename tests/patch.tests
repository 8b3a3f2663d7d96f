import patchdraw { OutOfRange, Patch, Rect, max_coordinate, max_stride }
import ./checks { check_patch }
import ./pictures { blank, ink, paper, picture }
import ./plain { points_in }

const everything = Rect(Int.min_value(), Int.min_value(), Int.max_value(), Int.max_value())

test "a fill covers the patch and nothing else" {
  screen = Patch(Rect(-2, 10, 3, 14))
  var pixels = blank(screen)
  screen.clip(Rect(0, 11, 99, 13)).fill(edit pixels, ink)
  expect picture(pixels, 5) == """
    .....
    ..###
    ..###
    .....
    """
}

test "padding is left alone, and the last row needs none" {
  screen = Patch(Rect(0, 0, 2, 3), stride: 4)
  var pixels = blank(screen)
  screen.clip(everything).fill(edit pixels, ink)
  expect picture(pixels, 4) == "##..\n##..\n##"
}

test "a fill of any width paints exactly its pixels" {
  width = each(1..=70)
  screen = Patch(Rect(0, 0, width + each(0, 1, 9), each(1, 2, 7)))
  clip = Rect(screen.frame.right - width, each(0, 1), screen.frame.right, 6)
  check_patch(:fill, screen, clip, points_in(screen.frame))
}

test "a large fill paints exactly its pixels" {
  screen = Patch(Rect(0, 0, 301, 58))
  clip = Rect(each(0, 3), 1, 301, 57)
  check_patch(:fill, screen, clip, points_in(screen.frame))
}

test "a patch that's clipped again can only shrink" {
  patch = Patch(Rect(0, 0, 9, 9)).clip(Rect(1, 1, 5, 5)).clip(Rect(3, 0, 8, 4))
  expect patch.area == Rect(3, 1, 5, 4)
}

test "an empty patch paints nothing" {
  screen = Patch(Rect(0, 0, 2, 2))
  var pixels = blank(screen)
  rect = each(Rect(1, 0, 1, 2), Rect(2, 2, 0, 0), Rect(5, 0, 9, 2), Rect(0, -9, 2, 0))
  screen.clip(rect).fill(edit pixels, ink)
  expect pixels == blank(screen)
}

test "an empty frame needs no buffer" {
  screen = Patch(each(Rect(0, 0, 0, 0), Rect(0, 0, 0, 7), Rect(0, 0, 7, 0), Rect(3, 3, 1, 1)))
  var pixels = blank(screen)
  screen.fill(edit pixels, ink)
  expect pixels.is_empty()
}

test "a buffer can be longer than its frame needs" {
  var pixels = List.filled(6, paper)
  Patch(Rect(0, 0, 2, 2)).clip(everything).fill(edit pixels, ink)
  expect picture(pixels, 2) == "##\n##\n.."
}

test "a frame can hold every coordinate, and no more" {
  limit = max_coordinate
  expect Patch(Rect(-limit, -limit, limit + 1, limit + 1)).buffer_size() == max_stride * max_stride
  expect Patch(Rect(-limit - 1, 0, 1, 1)) fails :coordinate(-1_000_000_001)
  expect Patch(Rect(0, -limit - 1, 1, 1)) fails :coordinate(-1_000_000_001)
  expect Patch(Rect(0, 0, limit + 2, 1)) fails :coordinate(1_000_000_002)
  expect Patch(Rect(0, 0, 1, limit + 2)) fails :coordinate(1_000_000_002)
  expect Patch(everything) fails :coordinate(_)
}

test "a stride is refused if rows would overlap or an index overflow" {
  bad = each(-4, 0, 3, max_stride + 1)
  expect Patch(Rect(0, 0, 4, 4), stride: bad) fails :stride(n) and n == bad
}

test "a refusal says what the limit is" {
  expect "{OutOfRange.coordinate(-2_000_000_000)}"
    == "the coordinate -2000000000 is more than 1000000000 from 0"
  expect "{OutOfRange.radius(-1)}" == "the radius -1 isn't between 0 and 500000"
  expect "{OutOfRange.stride(3)}" == "the stride 3 isn't between the frame's width and 2000000001"
}

test "a union is as small as it can be, and ignores an empty rectangle" {
  rect = Rect(1, 2, 3, 4)
  expect rect.union(Rect(-5, 3, 2, 9)) == Rect(-5, 2, 3, 9)
  expect rect.union(Rect(50, 50, 50, 60)) == rect and Rect(9, 9, 0, 0).union(rect) == rect
}
