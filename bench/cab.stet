// Times a cab display of twelve gauges, each with 256 lines and outlines: a million small patches
// of them, a thousand whole screens, and a million tiles of a zoomed view, with one shape of any
// size across each. The times go to standard error, and a checksum of what was drawn to standard
// output, so that `stet profile` can compare two builds.
import patchdraw { Color, Ellipse, Line, Patch, Rect, max_coordinate, max_radius }
import random

const twitches = 1_000_000
const twitches_per_redraw = 1000
const tiles = 1_000_000
const background: Color = 0xff16_1a18

// There are too many different tiles for the processor to learn their branches.
const distinct_tiles = 50_000

type Shape = line(Line) | ellipse(Ellipse)
type Gauge { centre: (Int, Int), radii: (Int, Int), shapes: List<(Shape, Color)> = [] }

// A zoomed view makes its shapes as it draws them, so a tile only holds their numbers.
type Tile { frame: Rect, is_line: Bool, numbers: [Int; 4] }

fn between(low: Int, high: Int, edit rng: random.Rng) -> Int { low + rng.below(high - low + 1) }

fn whole(x: F64) -> Int { x.round().to_int() else panic("a position isn't finite") }

// Returns the pixel at an angle, and at some share of the way from the centre to the rim.
fn point_at(centre: (Int, Int), radii: (Int, Int), degrees: F64, share: F64) -> (Int, Int) {
  angle = degrees.to_radians()
  (
    centre.0 + whole(share * F64(radii.0) * angle.cos()),
    centre.1 + whole(share * F64(radii.1) * angle.sin()),
  )
}

fn Gauge.point(self, along_scale: F64, share: F64) -> (Int, Int) {
  point_at(@centre, @radii, 135.0 + 270.0 * along_scale, share)
}

fn Gauge.add_line(edit self, from: (Int, Int), to: (Int, Int), color: Color) {
  @shapes.push((:line(Line(from.0, from.1, to.0, to.1)), color))
}

fn Gauge.new(centre: (Int, Int), radii: (Int, Int), edit rng: random.Rng) -> Gauge {
  var gauge = Gauge { centre, radii }
  for ring in 0..16 {
    (a, b) = if ring < 12 { (radii.0 - ring, radii.1 - ring) } else { (ring - 8, ring - 8) }
    gauge.shapes.push((:ellipse(Ellipse(centre.0, centre.1, a, b)), 0xffd8_b050 + u32(ring)))
  }

  for tick in 0..60 {
    along = F64(tick) / 59.0
    inner = if tick % 5 == 0 { 0.76 } else { 0.84 }
    gauge.add_line(gauge.point(along, 0.92), gauge.point(along, inner), 0xfff2_e8cc)
  }

  // Fifteen labels, of ten strokes each.
  for label in 0..15 {
    (x, y) = gauge.point(F64(label) / 14.0, 0.62)
    for stroke in 0..10 {
      left = x - 10 + 12 * (stroke / 5)
      from = (left + 2 * rng.below(5), y - 6 + 2 * rng.below(7))
      gauge.add_line(from, (left + 2 * rng.below(5), y - 6 + 2 * rng.below(7)), 0xfff2_e8cd)
    }
  }

  reading = rng.float()
  (tip, tail) = (gauge.point(reading, 0.85), gauge.point(reading, -0.15))
  for n in 0..30 {
    gauge.add_line((tail.0 + n % 6 - 3, tail.1 + n / 6 - 2), tip, 0xffe8_4c38)
  }

  gauge
}

fn cab_gauges(edit rng: random.Rng) -> List<Gauge> {
  radii = [
    (250, 175),
    (60, 60),
    (160, 160),
    (200, 120),
    (90, 90),
    (250, 250),
    (120, 170),
    (140, 140),
    (175, 175),
    (110, 70),
    (75, 75),
    (230, 150),
  ]

  List.filled_by(12, n => Gauge((255 + 470 * (n % 4), 180 + 360 * (n / 4)), radii[n], edit rng))
}

fn Gauge.paint(self, patch: Patch, edit pixels: [Color]) {
  for (shape, color) in @shapes {
    match shape {
      :line(line) => patch.draw_line(edit pixels, line, color)
      :ellipse(ellipse) => patch.draw_ellipse(edit pixels, ellipse, color)
    }
  }
}

fn mixed(sum: u64, pixels: [Color]) -> u64 {
  var result = sum
  for pixel in pixels { result = (result ^ u64(pixel)) *% 0x100_0000_01b3 }
  result
}

fn time_cab(screen: Patch, edit rng: random.Rng) -> u64 {
  gauges = cab_gauges(edit rng)
  var pixels = List.filled(screen.buffer_size(), background), sum: u64 = 0
  var twitching = 0s, redrawing = 0s
  for round in 0..twitches / twitches_per_redraw {
    start = Clock.monotonic()
    for _ in 0..twitches_per_redraw {
      gauge = gauges[rng.below(gauges.size)]
      (w, h) = (between(8, 128, edit rng), between(8, 128, edit rng))
      left = gauge.centre.0 + between(-gauge.radii.0, gauge.radii.0, edit rng) * 3 / 4 - w / 2
      top = gauge.centre.1 + between(-gauge.radii.1, gauge.radii.1, edit rng) * 3 / 4 - h / 2
      patch = screen.clip(Rect(left, top, left + w, top + h))
      patch.fill(edit pixels, background + u32(round % 2))
      gauge.paint(patch, edit pixels)
    }

    twitching += Clock.monotonic() - start
    if round % 200 == 1 { sum = mixed(sum, pixels) }

    redraw_start = Clock.monotonic()
    screen.fill(edit pixels, background)
    for gauge in gauges { gauge.paint(screen, edit pixels) }
    redrawing += Clock.monotonic() - redraw_start
  }

  Log.line("twitches {twitching.ms()} ms, whole screens {redrawing.ms()} ms")
  mixed(sum, pixels)
}

// Returns a number up to the limit, as likely to have few digits as many.
fn any_size(limit: Int, edit rng: random.Rng) -> Int {
  rng.below((limit >> rng.below(limit.bit_width() - 3)) + 1)
}

fn any_tile(edit rng: random.Rng) -> Tile {
  is_line = rng.below(2) == 0
  (numbers, (x, y)) = if is_line {
    reach = any_size(max_coordinate - 64, edit rng)
    var ends = [0; 4]
    for edit end in ends { end = between(-reach, reach, edit rng) }
    share = rng.below(1001)
    (
      ends,
      (ends[0] + (ends[2] - ends[0]) * share / 1000, ends[1] + (ends[3] - ends[1]) * share / 1000),
    )
  } else {
    a = any_size(max_radius, edit rng)
    b = if rng.below(2) == 0 { a - rng.below(a / 2 + 1) } else { any_size(max_radius, edit rng) }
    centre = (between(-1_000_000, 1_000_000, edit rng), between(-1_000_000, 1_000_000, edit rng))
    ([centre.0, centre.1, a, b], point_at(centre, (a, b), 360.0 * rng.float(), 1.0))
  }

  size = between(16, 64, edit rng)
  (left, top) = (x - between(1, size - 2, edit rng), y - between(1, size - 2, edit rng))
  Tile { frame: Rect(left, top, left + size, top + size), is_line, numbers }
}

// Returns how many of the pixels the tile takes up.
fn Tile.redraw(self, edit pixels: [Color]) -> Int {
  patch = Patch(@frame)
  [p, q, r, s] = @numbers
  patch.fill(edit pixels, background)
  if @is_line {
    patch.draw_line(edit pixels, Line(p, q, r, s), 1)
  } else {
    patch.draw_ellipse(edit pixels, Ellipse(p, q, r, s), 2)
  }

  patch.buffer_size()
}

fn time_tiles(edit rng: random.Rng) -> u64 {
  jobs = List.filled_by(distinct_tiles, _ => any_tile(edit rng))
  var pixels = List.filled(64 * 64, background), sum: u64 = 0
  for tile in jobs {
    size = tile.redraw(edit pixels)
    sum = mixed(sum, pixels[..size])
  }

  start = Clock.monotonic()
  for _ in 0..tiles / distinct_tiles {
    for tile in jobs { _ = tile.redraw(edit pixels) }
  }

  Log.line("tiles {(Clock.monotonic() - start).ms()} ms")
  mixed(sum, pixels)
}

fn main() {
  // A display only learns its size as it runs, so the compiler mustn't be able to fold it in.
  size = Env.args().filter_map(arg => arg.to_int())
  screen = Patch(Rect(0, 0, size.get(0) else 1920, size.get(1) else 1080))
  var rng = random.new(1)
  Console.print("cab {time_cab(screen, edit rng).hex(16)}")
  Console.print("tiles {time_tiles(edit rng).hex(16)}")
}
