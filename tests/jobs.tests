// The package's three ways to paint, as one value, for tests that treat them all alike.
import patchdraw { Color, Ellipse, Line, Patch }
import ./pictures { ink }

pub type Job = fill | line(Line) | ellipse(Ellipse)

pub fn Job.paint(self, patch: Patch, edit pixels: [Color]) {
  match self {
    :fill => patch.fill(edit pixels, ink)
    :line(line) => patch.draw_line(edit pixels, line, ink)
    :ellipse(ellipse) => patch.draw_ellipse(edit pixels, ellipse, ink)
  }
}
