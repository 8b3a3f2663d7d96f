import ./gauge { Gauge }
import /tests/pictures { blank }
import /tests/plain {
  filled_in, sector_in, whole_dashed_line, whole_ellipse, whole_line, whole_triangle,
}

fn whole_shape(shape: Shape) -> List<(Int, Int)> {
  match shape {
    :line(line) => whole_line(line)
    :dashed_line(dashed) => whole_dashed_line(dashed)
    :ellipse(ellipse) => whole_ellipse(ellipse)
    :solid_ellipse(ellipse) => filled_in(whole_ellipse(ellipse))
    :ring(ring) => {
      hole = Set.of(filled_in(whole_ellipse(ring.hole)))
      filled_in(whole_ellipse(ring.outer)).filter(point => not hole.has(point))
    }
    :sector(sector) => sector_in(sector.outer.bounds(), sector)
    :triangle(triangle) => whole_triangle(triangle)
  }
}

test "a real gauge matches the slow way, whole and in patches" {
  gauge = Gauge {
    title: "MPH",
    centre: (0, 0),
    radii: each((105, 105), (162, 105)),
    full_scale: 100,
    numbered_every: 10,
    safe_limit: 75,
    target: 46,
  }

  (dial, needle) = (gauge.dial(), gauge.needle(37.0))
  screen = Patch(dial.bounds)
  clip = each(screen.frame, Rect(-40, -200, 3, 2), Rect(50, -9, 200, 99))
  var pixels = blank(screen), expected = blank(screen)
  for (shape, color) in dial.shapes + needle.shapes {
    for (x, y) in whole_shape(shape) {
      if clip.has(x, y) { expected[screen.index_of(x, y)] = color }
    }
  }

  dial.paint(screen.clip(clip), edit pixels)
  needle.paint(screen.clip(clip), edit pixels)
  expect pixels != blank(screen) and pixels == expected
}

test "a drawing paints each of its shapes in its own color, with the later ones on top" {
  var drawing = Drawing()
  drawing.add_ellipse((0, 0), (9, 4), 1)
  drawing.add_line((-3, -7), (5, 8), 2)
  drawing.add_ellipse((2, 1), (3, 3), 3)
  strokes = [
    whole_ellipse(Ellipse(0, 0, 9, 4)),
    whole_line(Line(-3, -7, 5, 8)),
    whole_ellipse(Ellipse(2, 1, 3, 3)),
  ]

  // The second patch is beyond the line's bounds, and the third beyond the ellipses'.
  screen = Patch(Rect(-10, -10, 11, 11))
  clip = each(screen.frame, Rect(6, -9, 11, 9), Rect(-9, 5, 9, 9))
  var pixels = blank(screen), expected = blank(screen)
  for position, points in strokes {
    for (x, y) in points {
      if clip.has(x, y) { expected[screen.index_of(x, y)] = Color(position + 1) }
    }
  }

  drawing.paint(screen.clip(clip), edit pixels)
  expect pixels != blank(screen) and pixels == expected
}
