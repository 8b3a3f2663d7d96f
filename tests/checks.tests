// The two ways to judge what a job paints: as a picture, or against the slow way in plain.tests.
import patchdraw { Patch, Rect }
import ./jobs { Job }
import ./pictures { blank, picture }
import ./plain {
  dashed_line_in, ellipse_in, inked, line_in, points_in, rects_in, ring_in, sector_in,
  solid_ellipse_in, triangle_in,
}

// Returns a frame's picture, which has to be the same when it's drawn one pixel's patch at a time.
pub fn picture_in(job: Job, frame: Rect) -> Text {
  screen = Patch(frame)
  var pixels = blank(screen)
  for (x, y) in points_in(frame) {
    job.paint(screen.clip(Rect(x, y, x + 1, y + 1)), edit pixels)
  }

  expect pixels == job.drawn(screen)
  picture(pixels, screen.stride)
}

pub fn picture_of(job: Job) -> Text { picture_in(job, job.bounds()) }

// Returns a picture with `a` for the first piece, `b` for the second and so on. No two may share a
// pixel, so the order that they're drawn in can't matter.
pub fn picture_of_pieces(pieces: [Job], frame: Rect) -> Text {
  screen = Patch(frame)
  var letters = picture(blank(screen), screen.stride).into_bytes()
  for position, piece in pieces {
    for at, mark in picture_in(piece, frame).bytes {
      if mark != '#' { continue }
      expect letters[at] == '.'
      letters[at] = 'a' + u8(position)
    }
  }

  letters.utf8_lossy()
}

// Expects a draw into part of a screen to paint those of the slow way's points that are in that
// part, and nothing else in the buffer.
pub fn check_patch(job: Job, screen: Patch, clip: Rect, points: [(Int, Int)]) {
  expect job.drawn(screen.clip(clip)) == inked(screen, clip, points)
}

pub fn check_every_patch(job: Job, screen: Patch, points: [(Int, Int)]) {
  for clip in rects_in(screen.frame) { check_patch(job, screen, clip, points) }
}

// Checks a buffer that holds just one frame of a shape, which may be too large to list.
pub fn check_tile(job: Job, frame: Rect) {
  points = match job {
    :fill => points_in(frame)
    :line(line) => line_in(frame, line)
    :dashed_line(dashed) => dashed_line_in(frame, dashed)
    :ellipse(ellipse) => ellipse_in(frame, ellipse)
    :solid_ellipse(ellipse) => solid_ellipse_in(frame, ellipse)
    :ring(ring) => ring_in(frame, ring)
    :sector(sector) => sector_in(frame, sector)
    :triangle(triangle) => triangle_in(frame, triangle)
  }

  // A tile that missed its shape would show little, but a ring or a sector may be empty there.
  expect not points.is_empty() or job is :ring(_) | :sector(_)
  check_patch(job, Patch(frame), frame, points)
}
