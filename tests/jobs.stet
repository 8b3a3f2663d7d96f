// The package's ways to paint, as one value, for tests that treat them all alike. It isn't a .tests
// file, and nor is pictures.stet, because test/million.stet couldn't import one.
import patchdraw { Color, DashedLine, Ellipse, Line, Patch, Rect, Ring, Sector, Triangle }
import ./pictures { blank, ink }

pub type Job =
  | fill
  | line(Line)
  | dashed_line(DashedLine)
  | ellipse(Ellipse)
  | solid_ellipse(Ellipse)
  | ring(Ring)
  | sector(Sector)
  | triangle(Triangle)

pub fn Job.paint(self, patch: Patch, edit pixels: [Color]) {
  match self {
    :fill => patch.fill(edit pixels, ink)
    :line(line) => patch.draw_line(edit pixels, line, ink)
    :dashed_line(dashed) => patch.draw_dashed_line(edit pixels, dashed, ink)
    :ellipse(ellipse) => patch.draw_ellipse(edit pixels, ellipse, ink)
    :solid_ellipse(ellipse) => patch.draw_solid_ellipse(edit pixels, ellipse, ink)
    :ring(ring) => patch.draw_ring(edit pixels, ring, ink)
    :sector(sector) => patch.draw_sector(edit pixels, sector, ink)
    :triangle(triangle) => patch.draw_triangle(edit pixels, triangle, ink)
  }
}

// A fill has no edges of its own.
pub fn Job.bounds(self) -> Rect {
  match self {
    :fill => Rect(Int.min_value(), Int.min_value(), Int.max_value(), Int.max_value())
    :line(line) => line.bounds()
    :dashed_line(dashed) => dashed.bounds()
    :ellipse(ellipse) | :solid_ellipse(ellipse) => ellipse.bounds()
    :ring(ring) => ring.bounds()
    :sector(sector) => sector.bounds()
    :triangle(triangle) => triangle.bounds()
  }
}

// Returns what the job makes of a blank buffer.
pub fn Job.drawn(self, patch: Patch) -> List<Color> {
  var pixels = blank(patch)
  @paint(patch, edit pixels)
  pixels
}
