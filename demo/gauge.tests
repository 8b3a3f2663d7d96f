import patchdraw { Patch }
import /tests/pictures { blank, paper }
import /tests/plain { filled_in, whole_ellipse }

fn oval_gauge(safe_limit: Int) -> Gauge {
  Gauge {
    title: "MPH",
    centre: (40, -7),
    radii: (162, 105),
    full_scale: 100,
    numbered_every: 10,
    safe_limit,
  }
}

fn painted(drawing: Drawing) -> (Patch, List<Color>) {
  screen = Patch(drawing.bounds)
  var pixels = blank(screen)
  drawing.paint(screen, edit pixels)
  (screen, pixels)
}

test "a dial has no pinholes in its face or its rim" {
  gauge = oval_gauge(75)
  (screen, pixels) = painted(gauge.dial())
  inside = filled_in(whole_ellipse(Ellipse(40, -7, 169, 112)))
  expect inside.all(((x, y)) => pixels[screen.index_of(x, y)] != paper)
  expect pixels.has(enamel) and brass.all(shade => pixels.has(shade))
}

test "the scale is red from the safe limit to full scale, even on an oval dial" {
  gauge = oval_gauge(each(10, 76, 100))
  (screen, pixels) = painted(gauge.dial())
  expect pixels.has(dark_red) == (gauge.safe_limit < 100)

  // The ticks are at even readings. These go on past full scale, to the end of the turn.
  for reading in 1..133 by 2 {
    (x, y) = gauge.point(F64(reading), 10)
    expect pixels[screen.index_of(x, y)]
      == if gauge.safe_limit < reading < 100 { dark_red } else { enamel }
  }
}

test "a needle reaches its reading, and widens toward its tail" {
  (gauge, reading) = (oval_gauge(75), F64(each(0, 17, 50, 88, 100)))
  (screen, pixels) = painted(gauge.needle(reading))
  (x, y) = gauge.point(reading, 16)
  expect pixels[screen.index_of(x, y)] == cream
  expect pixels.count(pixel => pixel == cream) > 400
}
