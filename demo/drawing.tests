import ./gauge { Gauge }
import /tests/pictures { blank, ink }
import /tests/plain { inked, whole_ellipse, whole_line }

test "a real gauge matches the slow way, whole and in patches" {
  gauge = Gauge {
    title: "MPH",
    centre: (0, 0),
    radii: each((105, 105), (162, 105)),
    full_scale: 100,
    numbered_every: 10,
    safe_limit: 75,
  }

  (dial, needle) = (gauge.dial(), gauge.needle(37.0))
  screen = Patch(dial.bounds)
  clip = each(screen.frame, Rect(-40, -200, 3, 2), Rect(50, -9, 200, 99))
  var pixels = blank(screen), points = List<(Int, Int)>()
  for (shape, _) in dial.shapes + needle.shapes {
    match shape {
      :line(line) => {
        screen.clip(clip).draw_line(edit pixels, line, ink)
        points.append(whole_line(line))
      }
      :ellipse(ellipse) => {
        screen.clip(clip).draw_ellipse(edit pixels, ellipse, ink)
        points.append(whole_ellipse(ellipse))
      }
    }
  }

  expect pixels.has(ink) and pixels == inked(screen, clip, points)
}
