// The package's ways to paint, as one value, for tests that treat them all alike.
import patchdraw { Color, DashedLine, Ellipse, Line, Patch, Rect, Ring, Sector, Triangle }
import ./pictures { blank, ink, picture }
import ./plain { points_in }

pub type Job =
  | fill
  | line(Line)
  | dashed_line(DashedLine)
  | ellipse(Ellipse)
  | solid_ellipse(Ellipse)
  | ring(Ring)
  | sector(Sector)
  | triangle(Triangle)

pub fn Job.paint(self, patch: Patch, edit pixels: [Color]) {
  match self {
    :fill => patch.fill(edit pixels, ink)
    :line(line) => patch.draw_line(edit pixels, line, ink)
    :dashed_line(dashed) => patch.draw_dashed_line(edit pixels, dashed, ink)
    :ellipse(ellipse) => patch.draw_ellipse(edit pixels, ellipse, ink)
    :solid_ellipse(ellipse) => patch.draw_solid_ellipse(edit pixels, ellipse, ink)
    :ring(ring) => patch.draw_ring(edit pixels, ring, ink)
    :sector(sector) => patch.draw_sector(edit pixels, sector, ink)
    :triangle(triangle) => patch.draw_triangle(edit pixels, triangle, ink)
  }
}

// Returns what the job makes of a blank buffer.
pub fn Job.drawn(self, patch: Patch) -> List<Color> {
  var pixels = blank(patch)
  @paint(patch, edit pixels)
  pixels
}

// Returns a frame's picture, which has to be the same when it's drawn one pixel's patch at a time.
pub fn Job.picture_in(self, frame: Rect) -> Text {
  screen = Patch(frame)
  var pixels = blank(screen)
  for (x, y) in points_in(frame) { @paint(screen.clip(Rect(x, y, x + 1, y + 1)), edit pixels) }
  expect pixels == @drawn(screen)
  picture(pixels, screen.stride)
}

// Returns a picture with `a` for the first piece, `b` for the second and so on. No two may share a
// pixel, so the order that they're drawn in can't matter.
pub fn picture_of_pieces(pieces: [Job], frame: Rect) -> Text {
  screen = Patch(frame)
  var letters = picture(blank(screen), screen.stride).into_bytes()
  for position, piece in pieces {
    for at, mark in piece.picture_in(frame).bytes {
      if mark != '#' { continue }
      expect letters[at] == '.'
      letters[at] = 'a' + u8(position)
    }
  }

  letters.utf8_lossy()
}
