// Times a million small redraws for shapes of each size, and fails if any million takes more than
// a few seconds. Walking the largest shapes from their ends would take hours. tests/work.tests has
// tighter limits, but only counts the work of code that isn't optimized.
import patchdraw {
  Color, DashedLine, Ellipse, Line, Patch, Rect, Ring, Sector, Triangle, max_coordinate, max_radius,
}
import random
import /tests/jobs { Job }
import /tests/pictures { blank, ink, paper }

const redraws = 1_000_000
const tile_size = 16
const screen_size = 4096
const time_limit = 10s

// This is less than it would take just to visit each of the screen's rows.
const time_limit_for_misses = 1s

// A round has too many different draws for the processor to learn their branches.
const round_size = 20_000

// A small patch, and a job whose shape passes through it.
type Tile { patch: Patch, job: Job }
data TooSlow { name: Text }

fn tile_around(x: Int, y: Int, job: Job) -> Tile {
  half = tile_size / 2
  Tile { patch: Patch(Rect(x - half, y - half, x + half, y + half)), job }
}

// Returns a tile that's somewhere between a line's ends.
fn tile_along(line: Line, job: Job, edit rng: random.Rng) -> Tile {
  Line { x0, y0, x1, y1 } = line
  percent = 1 + rng.below(99)
  tile_around(x0 + (x1 - x0) * percent / 100, y0 + (y1 - y0) * percent / 100, job)
}

fn point_within(reach: Int, edit rng: random.Rng) -> (Int, Int) {
  (rng.below(2 * reach + 1) - reach, rng.below(2 * reach + 1) - reach)
}

fn line_within(reach: Int, edit rng: random.Rng) -> Line {
  (from, to) = (point_within(reach, edit rng), point_within(reach, edit rng))
  Line(from.0, from.1, to.0, to.1)
}

fn line_tile(reach: Int, edit rng: random.Rng) -> Tile {
  line = line_within(reach, edit rng)
  tile_along(line, :line(line), edit rng)
}

// The line is level or upright, or nearly so.
fn straight_line_tile(reach: Int, edit rng: random.Rng) -> Tile {
  (drift, along) = (rng.below(3), rng.below(reach) - reach / 2)
  if rng.below(2) == 0 {
    tile_around(along, 0, :line(Line(-reach, 0, reach, drift)))
  } else {
    tile_around(0, along, :line(Line(0, -reach, drift, reach)))
  }
}

// Its gaps are shorter than a tile.
fn dashed_line_tile(reach: Int, edit rng: random.Rng) -> Tile {
  dashed = DashedLine(line_within(reach, edit rng), 1 + rng.below(4), 1 + rng.below(4))
  tile_along(dashed.line, :dashed_line(dashed), edit rng)
}

fn round_ellipse_tile(reach: Int, edit rng: random.Rng) -> Tile {
  ellipse_tile(reach - rng.below(reach / 2), reach - rng.below(reach / 2), edit rng)
}

fn thin_ellipse_tile(reach: Int, short: Int, edit rng: random.Rng) -> Tile {
  long = reach - rng.below(reach / 2)
  (a, b) = if rng.below(2) == 0 { (long, short) } else { (short, long) }
  ellipse_tile(a, b, edit rng)
}

// Returns a tile that's somewhere on the outline with these radii.
fn ellipse_tile(a: Int, b: Int, edit rng: random.Rng) -> Tile {
  (x, y) = point_on(a, b, edit rng)
  tile_around(x, y, :ellipse(Ellipse(0, 0, a, b)))
}

fn point_on(a: Int, b: Int, edit rng: random.Rng) -> (Int, Int) {
  angle = (360.0 * rng.float()).to_radians()
  x = (F64(a) * angle.cos()).to_int() else panic("a radius is finite")
  y = (F64(b) * angle.sin()).to_int() else panic("a radius is finite")
  (x, y)
}

type Piece = face | ring | sector

// Returns a tile on the edge of a piece of a dial. A sector's is at one of its corners.
fn dial_tile(piece: Piece, reach: Int, edit rng: random.Rng) -> Tile {
  (a, b) = (reach - rng.below(50), reach - rng.below(50))
  (x, y) = point_on(a, b, edit rng)
  ring = Ring(Ellipse(0, 0, a, b), a - 8, b - 8)
  job: Job = match piece {
    :face => :solid_ellipse(ring.outer)
    :ring => :ring(ring)
    :sector => {
      scale = max_coordinate / reach
      to = point_on(max_coordinate, max_coordinate, edit rng)
      :sector(Sector.of_ring(ring, (scale * x, scale * y), to))
    }
  }

  tile_around(x, y, job)
}

fn triangle_tile(reach: Int, edit rng: random.Rng) -> Tile {
  (side, (x, y)) = (line_within(reach, edit rng), point_within(reach, edit rng))
  tile_along(side, :triangle(Triangle(side.x0, side.y0, side.x1, side.y1, x, y)), edit rng)
}

// Returns a huge shape that passes close to the screen, or around it, and has no pixel on it. Its
// bounds usually overlap the screen, so that it can't be turned away by those alone.
fn near_miss(edit rng: random.Rng) -> Job {
  (far, r, middle, margin) = (max_coordinate, max_radius, screen_size / 2, 1 + rng.below(50))
  corner = -353_554 - margin  // r / sqrt(2) is 353,553.4.
  match rng.below(8) {
    0 => :line(Line(-far, far - margin, far - margin, -far))
    1 => :line(Line(-far, -2 * margin - 2, far, 0))
    2 => :ellipse(Ellipse(middle, middle, r - margin, r))
    3 => :ellipse(Ellipse(middle, middle, r, middle + margin))
    4 => :ellipse(Ellipse(corner, corner, r, r))
    5 => :ellipse(Ellipse(-450_000 - margin, -1, r, 1))
    6 => :ellipse(Ellipse(-1, -450_000 - margin, 1, r))
    else => :ellipse(Ellipse(middle, -margin, r, 0))
  }
}

// Returns a huge ring or a sector of one, whose hole only just holds the screen.
fn hole_around_screen(edit rng: random.Rng) -> Job {
  middle = screen_size / 2
  hole = 2897 + rng.below(50)  // middle * sqrt(2) is 2896.3.
  ring = Ring(Ellipse(middle, middle, max_radius, max_radius), hole, hole)
  if rng.below(2) == 0 { :ring(ring) } else { :sector(Sector.of_ring(ring, (-1, 1), (1, 1))) }
}

fn Tile.redraw(self, edit pixels: [Color]) {
  pixels.fill(paper)
  @job.paint(@patch, edit pixels)
}

// Repeats a round of `round_size` draws until there have been a million.
fn time_rounds(name: Str, limit: Duration, round: fn()) -> Duration {
  start = Clock.monotonic()
  for _ in 0..redraws / round_size {
    round()
    if Clock.monotonic() - start > limit { fail TooSlow { name } }
  }

  Clock.monotonic() - start
}

fn time_tiles<E>(name: Str, make_tile: fn() -> Tile fails E) {
  tiles = List.filled_by(round_size, _ => make_tile())
  var pixels = List.filled(tile_size * tile_size, paper), painted = 0
  for tile in tiles {
    tile.redraw(edit pixels)
    if not pixels.has(ink) { panic("a tile missed its shape") }
    painted += pixels.count(pixel => pixel == ink)
  }

  elapsed = time_rounds(name, time_limit, () => {
    for tile in tiles { tile.redraw(edit pixels) }
  })

  average = painted / round_size
  Console.print("{name.pad_end(36)} {elapsed.ms()} ms, with {average} pixels in a tile")
}

fn time_misses<E>(name: Str, make_job: fn() -> Job fails E) {
  jobs = List.filled_by(round_size, _ => make_job())
  screen = Patch(Rect(0, 0, screen_size, screen_size))
  var pixels = blank(screen)
  elapsed = time_rounds(name, time_limit_for_misses, () => {
    for job in jobs { job.paint(screen, edit pixels) }
  })

  if pixels.has(ink) { panic("a shape hit the screen") }
  Console.print("{name.pad_end(36)} {elapsed.ms()} ms")
}

fn main() {
  var rng = random.new(1)
  for reach in [100, 100_000, max_coordinate] {
    time_tiles("lines within {reach}", () => line_tile(reach, edit rng))
    time_tiles("straight lines within {reach}", () => straight_line_tile(reach, edit rng))
  }

  for reach in [100, max_coordinate] {
    time_tiles("dashed lines within {reach}", () => dashed_line_tile(reach, edit rng))
  }

  for reach in [100, 10_000, max_radius] {
    time_tiles("ellipses within {reach}", () => round_ellipse_tile(reach, edit rng))
    time_tiles("thin ellipses within {reach}", () => {
      thin_ellipse_tile(reach, 1 + rng.below(3), edit rng)
    })

    time_tiles("flattened ellipses within {reach}", () => thin_ellipse_tile(reach, 0, edit rng))
  }

  for reach in [100, max_radius] {
    for piece in Piece.all {
      time_tiles("{piece.name}s within {reach}", () => dial_tile(piece, reach, edit rng))
    }
  }

  for reach in [100, max_coordinate] {
    time_tiles("triangles within {reach}", () => triangle_tile(reach, edit rng))
  }

  time_misses("shapes that miss a large screen", () => near_miss(edit rng))
  time_misses("holes around a large screen", () => hole_around_screen(edit rng))
}
