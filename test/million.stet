// Times a million small redraws for shapes of each size, and fails if any million takes more than
// a few seconds. Walking the largest shapes from their ends would take hours. tests/work.tests has
// tighter limits, but only counts the work of code that isn't optimized.
import patchdraw {
  Color, DashedLine, Ellipse, Line, Patch, Rect, Ring, Sector, Triangle, max_coordinate, max_radius,
}
import random

const redraws = 1_000_000
const tile_size = 16
const screen_size = 4096
const time_limit = 10s

// This is less than it would take just to visit each of the screen's rows.
const time_limit_for_misses = 1s

// There are too many different jobs for the processor to learn their branches.
const job_count = 20_000

type Shape =
  | line(Line)
  | dashed_line(DashedLine)
  | ellipse(Ellipse)
  | solid_ellipse(Ellipse)
  | ring(Ring)
  | sector(Sector)
  | triangle(Triangle)

type Job { tile: Patch, shape: Shape }
data TooSlow { name: Text }

fn tile_around(x: Int, y: Int) -> Patch {
  Patch(Rect(x - tile_size / 2, y - tile_size / 2, x + tile_size / 2, y + tile_size / 2))
}

// Returns a line whose ends are up to `reach` from (0, 0), and a tile somewhere along it.
fn line_job(reach: Int, edit rng: random.Rng) -> Job {
  [x0, y0, x1, y1] = List.filled_by(4, _ => rng.below(2 * reach + 1) - reach) else panic("4 ends")
  percent = 1 + rng.below(99)
  tile = tile_around(x0 + (x1 - x0) * percent / 100, y0 + (y1 - y0) * percent / 100)
  Job { tile, shape: :line(Line(x0, y0, x1, y1)) }
}

// Returns a line that's level or upright, or nearly so, and a tile somewhere along it.
fn straight_line_job(reach: Int, edit rng: random.Rng) -> Job {
  (drift, along) = (rng.below(3), rng.below(reach) - reach / 2)
  if rng.below(2) == 0 {
    Job { tile: tile_around(along, 0), shape: :line(Line(-reach, 0, reach, drift)) }
  } else {
    Job { tile: tile_around(0, along), shape: :line(Line(0, -reach, drift, reach)) }
  }
}

// Returns a dashed line whose gaps are shorter than a tile, and a tile somewhere along it.
fn dashed_line_job(reach: Int, edit rng: random.Rng) -> Job {
  job = line_job(reach, edit rng)
  :line(line) = job.shape else panic("it's a line")
  Job { ..job, shape: :dashed_line(DashedLine(line, 1 + rng.below(4), 1 + rng.below(4))) }
}

fn round_ellipse_job(reach: Int, edit rng: random.Rng) -> Job {
  ellipse_job(reach - rng.below(reach / 2), reach - rng.below(reach / 2), edit rng)
}

fn thin_ellipse_job(reach: Int, short: Int, edit rng: random.Rng) -> Job {
  long = reach - rng.below(reach / 2)
  (a, b) = if rng.below(2) == 0 { (long, short) } else { (short, long) }
  ellipse_job(a, b, edit rng)
}

// Returns an ellipse with these radii, and a tile somewhere on it.
fn ellipse_job(a: Int, b: Int, edit rng: random.Rng) -> Job {
  (x, y) = point_on(a, b, edit rng)
  Job { tile: tile_around(x, y), shape: :ellipse(Ellipse(0, 0, a, b)) }
}

fn point_on(a: Int, b: Int, edit rng: random.Rng) -> (Int, Int) {
  angle = (360.0 * rng.float()).to_radians()
  x = (F64(a) * angle.cos()).to_int() else panic("a radius is finite")
  y = (F64(b) * angle.sin()).to_int() else panic("a radius is finite")
  (x, y)
}

type Piece = face | ring | sector

// Returns a piece of a dial, and a tile on its edge. A sector's tile is at one of its corners.
fn dial_job(piece: Piece, reach: Int, edit rng: random.Rng) -> Job {
  (a, b) = (reach - rng.below(50), reach - rng.below(50))
  (x, y) = point_on(a, b, edit rng)
  ring = Ring(Ellipse(0, 0, a, b), a - 8, b - 8)
  shape: Shape = match piece {
    :face => :solid_ellipse(ring.outer)
    :ring => :ring(ring)
    :sector => {
      scale = max_coordinate / reach
      to = point_on(max_coordinate, max_coordinate, edit rng)
      :sector(Sector.of_ring(ring, (scale * x, scale * y), to))
    }
  }

  Job { tile: tile_around(x, y), shape }
}

// Returns a triangle whose corners are up to `reach` from (0, 0), and a tile along one side.
fn triangle_job(reach: Int, edit rng: random.Rng) -> Job {
  job = line_job(reach, edit rng)
  :line(side) = job.shape else panic("it's a line")
  (x, y) = (rng.below(2 * reach + 1) - reach, rng.below(2 * reach + 1) - reach)
  Job { ..job, shape: :triangle(Triangle(side.x0, side.y0, side.x1, side.y1, x, y)) }
}

// Returns a huge ring or a sector of one, whose hole only just holds the screen.
fn around_screen(edit rng: random.Rng) -> Shape {
  middle = screen_size / 2
  hole = 2897 + rng.below(50)  // middle * sqrt(2) is 2896.3.
  ring = Ring(Ellipse(middle, middle, max_radius, max_radius), hole, hole)
  if rng.below(2) == 0 { :ring(ring) } else { :sector(Sector.of_ring(ring, (-1, 1), (1, 1))) }
}

// Returns a huge shape that passes close to the screen, or around it, and has no pixel on it. Its
// bounds usually overlap the screen, so that it can't be turned away by those alone.
fn near_miss(edit rng: random.Rng) -> Shape {
  (far, r, middle, gap) = (max_coordinate, max_radius, screen_size / 2, 1 + rng.below(50))
  corner = -353_554 - gap  // r / sqrt(2) is 353,553.4.
  match rng.below(8) {
    0 => :line(Line(-far, far - gap, far - gap, -far))
    1 => :line(Line(-far, -2 * gap - 2, far, 0))
    2 => :ellipse(Ellipse(middle, middle, r - gap, r))
    3 => :ellipse(Ellipse(middle, middle, r, middle + gap))
    4 => :ellipse(Ellipse(corner, corner, r, r))
    5 => :ellipse(Ellipse(-450_000 - gap, -1, r, 1))
    6 => :ellipse(Ellipse(-1, -450_000 - gap, 1, r))
    else => :ellipse(Ellipse(middle, -gap, r, 0))
  }
}

fn draw(shape: Shape, patch: Patch, edit pixels: [Color]) {
  match shape {
    :line(line) => patch.draw_line(edit pixels, line, 1)
    :dashed_line(dashed) => patch.draw_dashed_line(edit pixels, dashed, 1)
    :ellipse(ellipse) => patch.draw_ellipse(edit pixels, ellipse, 1)
    :solid_ellipse(ellipse) => patch.draw_solid_ellipse(edit pixels, ellipse, 1)
    :ring(ring) => patch.draw_ring(edit pixels, ring, 1)
    :sector(sector) => patch.draw_sector(edit pixels, sector, 1)
    :triangle(triangle) => patch.draw_triangle(edit pixels, triangle, 1)
  }
}

fn redraw(job: Job, edit pixels: [Color]) {
  pixels.fill(0)
  draw(job.shape, job.tile, edit pixels)
}

// Repeats a round of `job_count` draws until there have been a million.
fn time_rounds(name: Str, limit: Duration, round: fn()) -> Duration {
  start = Clock.monotonic()
  for _ in 0..redraws / job_count {
    round()
    if Clock.monotonic() - start > limit { fail TooSlow { name } }
  }

  Clock.monotonic() - start
}

fn time_tiles<E>(name: Str, make_job: fn() -> Job fails E) {
  jobs = List.filled_by(job_count, _ => make_job())
  var pixels = List.filled(tile_size * tile_size, Color(0)), painted = 0
  for job in jobs {
    redraw(job, edit pixels)
    if not pixels.has(1) { panic("a tile missed its shape") }
    painted += pixels.count(pixel => pixel == 1)
  }

  elapsed = time_rounds(name, time_limit, () => {
    for job in jobs { redraw(job, edit pixels) }
  })

  Console.print("{name.pad_end(36)} {elapsed.ms()} ms, with {painted / job_count} pixels in a tile")
}

fn time_misses(name: Str, shapes: [Shape]) {
  screen = Patch(Rect(0, 0, screen_size, screen_size))
  var pixels = List.filled(screen.buffer_size(), Color(0))
  elapsed = time_rounds(name, time_limit_for_misses, () => {
    for shape in shapes { draw(shape, screen, edit pixels) }
  })

  if pixels.has(1) { panic("a shape hit the screen") }
  Console.print("{name.pad_end(36)} {elapsed.ms()} ms")
}

fn main() {
  var rng = random.new(1)
  for reach in [100, 100_000, max_coordinate] {
    time_tiles("lines within {reach}", () => line_job(reach, edit rng))
    time_tiles("straight lines within {reach}", () => straight_line_job(reach, edit rng))
  }

  for reach in [100, 10_000, max_radius] {
    time_tiles("ellipses within {reach}", () => round_ellipse_job(reach, edit rng))
    time_tiles("thin ellipses within {reach}", () => {
      thin_ellipse_job(reach, 1 + rng.below(3), edit rng)
    })

    time_tiles("flattened ellipses within {reach}", () => thin_ellipse_job(reach, 0, edit rng))
  }

  time_misses(
    "shapes that miss a large screen",
    List.filled_by(job_count, _ => near_miss(edit rng)),
  )

  for reach in [100, max_radius] {
    for piece in Piece.all {
      time_tiles("{piece.name}s within {reach}", () => dial_job(piece, reach, edit rng))
    }
  }

  for reach in [100, max_coordinate] {
    time_tiles("triangles within {reach}", () => triangle_job(reach, edit rng))
  }

  time_misses(
    "holes around a large screen",
    List.filled_by(job_count, _ => around_screen(edit rng)),
  )

  for reach in [100, max_coordinate] {
    time_tiles("dashed lines within {reach}", () => dashed_line_job(reach, edit rng))
  }
}
