// Times tiny and unusual draws, which tuning for bench/cab.stet mustn't make slower.
import patchdraw { Color, Ellipse, Line, Patch, Rect, max_radius }
import random

const draws = 1_000_000

// Gives `draw` a number from 0 to 999 each time, to vary its shape by.
fn time<E>(name: Str, draw: fn(Patch, edit [Color], Int) fails E) {
  var rng = random.new(1)
  screen = Patch(Rect(0, 0, 1024 + rng.below(2), 1024))
  var pixels = List.filled(screen.buffer_size(), Color(0))
  start = Clock.monotonic()
  for _ in 0..draws { draw(screen, edit pixels, rng.below(1000)) }
  Log.line("{name.pad_end(40)} {(Clock.monotonic() - start).ms()} ms")
  Console.print("{pixels.count(pixel => pixel == 1)}")
}

fn square(screen: Patch, corner: Int, size: Int) -> Patch {
  screen.clip(Rect(corner, corner, corner + size, corner + size))
}

fn main() {
  time("fill one pixel", (screen, edit pixels, n) => square(screen, n, 1).fill(edit pixels, 1))
  time("fill 5 by 5", (screen, edit pixels, n) => square(screen, n, 5).fill(edit pixels, 1))
  time("a line of one pixel", (screen, edit pixels, n) => {
    screen.draw_line(edit pixels, Line(n, n, n, n), 1)
  })

  time("a line through one pixel", (screen, edit pixels, n) => {
    square(screen, n, 1).draw_line(edit pixels, Line(-n, 0, 3 * n, 2 * n), 1)
  })

  time("a long level line", (screen, edit pixels, n) => {
    screen.draw_line(edit pixels, Line(0, n, 1000, n), 1)
  })

  time("a long upright line", (screen, edit pixels, n) => {
    screen.draw_line(edit pixels, Line(n, 0, n, 200), 1)
  })

  time("an ellipse of radius 1", (screen, edit pixels, n) => {
    screen.draw_ellipse(edit pixels, Ellipse(n, n, 1, 1), 1)
  })

  time("an ellipse with no width", (screen, edit pixels, n) => {
    screen.draw_ellipse(edit pixels, Ellipse(n, 100, 0, 100), 1)
  })

  time("the tip of the thinnest ellipse", (screen, edit pixels, n) => {
    square(screen, 0, 200).draw_ellipse(edit pixels, Ellipse(-450_000, n / 10, max_radius, 1), 1)
  })

  time("inside the largest ellipse", (screen, edit pixels, n) => {
    square(screen, n, 16).draw_ellipse(edit pixels, Ellipse(500, 500, max_radius, max_radius), 1)
  })

  time("outside an ellipse, but in its bounds", (screen, edit pixels, n) => {
    square(screen, n / 10, 16).draw_ellipse(edit pixels, Ellipse(500, 500, 500, 500), 1)
  })
}
