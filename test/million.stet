// Times a million small redraws for shapes of each size, and fails if any million takes more than
// a few seconds. Walking the largest shapes from their ends would take hours.
import patchdraw { Color, Ellipse, Line, Patch, Rect, max_coordinate, max_radius }
import random

const redraws = 1_000_000
const tile_size = 16
const time_limit = 10s

// There are too many different jobs for the processor to learn their branches.
const job_count = 20_000

type Shape = line(Line) | ellipse(Ellipse)
type Job { tile: Patch, shape: Shape }
data TooSlow { name: Text }

fn tile_around(x: Int, y: Int) -> Patch {
  Patch(Rect(x - tile_size / 2, y - tile_size / 2, x + tile_size / 2, y + tile_size / 2))
}

// Returns a line whose ends are up to `reach` from (0, 0), and a tile somewhere along it.
fn line_job(reach: Int, edit rng: random.Rng) -> Job {
  [x0, y0, x1, y1] = List.filled_by(4, _ => rng.below(2 * reach + 1) - reach) else panic("4 ends")
  percent = 1 + rng.below(99)
  tile = tile_around(x0 + (x1 - x0) * percent / 100, y0 + (y1 - y0) * percent / 100)
  Job { tile, shape: :line(Line(x0, y0, x1, y1)) }
}

// Returns an ellipse whose radii are up to `reach`, and a tile somewhere on it.
fn ellipse_job(reach: Int, edit rng: random.Rng) -> Job {
  (a, b) = (reach - rng.below(reach / 2), reach - rng.below(reach / 2))
  angle = (360.0 * rng.float()).to_radians()
  x = (F64(a) * angle.cos()).to_int() else panic("a radius is finite")
  y = (F64(b) * angle.sin()).to_int() else panic("a radius is finite")
  Job { tile: tile_around(x, y), shape: :ellipse(Ellipse(0, 0, a, b)) }
}

fn redraw(job: Job, edit pixels: [Color]) {
  pixels.fill(0)
  match job.shape {
    :line(line) => job.tile.draw_line(edit pixels, line, 1)
    :ellipse(ellipse) => job.tile.draw_ellipse(edit pixels, ellipse, 1)
  }
}

fn time(name: Str, jobs: [Job]) {
  var pixels = List.filled(tile_size * tile_size, Color(0)), painted = 0
  for job in jobs {
    redraw(job, edit pixels)
    if not pixels.has(1) { panic("a tile missed its shape") }
    painted += pixels.count(pixel => pixel == 1)
  }

  start = Clock.monotonic()
  for _ in 0..redraws / jobs.size {
    for job in jobs { redraw(job, edit pixels) }
    if Clock.monotonic() - start > time_limit { fail TooSlow { name } }
  }

  elapsed = Clock.monotonic() - start
  Console.print("{name.pad_end(32)} {elapsed.ms()} ms, with {painted / jobs.size} pixels in a tile")
}

fn main() {
  var rng = random.new(1)
  for reach in [100, 100_000, max_coordinate] {
    time("lines within {reach}", List.filled_by(job_count, _ => line_job(reach, edit rng)))
  }

  for reach in [100, 10_000, max_radius] {
    time("ellipses within {reach}", List.filled_by(job_count, _ => ellipse_job(reach, edit rng)))
  }
}
