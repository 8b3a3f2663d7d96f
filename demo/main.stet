// A locomotive's gauges. The needles twitch as it pulls away, and only the patches that they move
// through are repainted. The last frame is saved as cab.bmp.
import io
import patchdraw { Color, Patch, Rect }
import random
import ./drawing { Drawing }
import ./gauge { Gauge }

const width = 960
const height = 380
const frames = 600
const iron: Color = 0xff16_1a18

const gauges: List<Gauge> = [
  Gauge {
    title: "VAC",
    centre: (133, 220),
    radii: (105, 105),
    full_scale: 30,
    numbered_every: 5,
    safe_limit: 30,
  },
  Gauge {
    title: "PSI",
    centre: (425, 190),
    radii: (160, 160),
    full_scale: 300,
    numbered_every: 25,
    safe_limit: 250,
    target: 240,
  },
  Gauge {
    title: "MPH",
    centre: (772, 220),
    radii: (162, 105),
    full_scale: 100,
    numbered_every: 10,
    safe_limit: 75,
  },
]

type Cab { screen: Patch, pixels: List<Color>, dials: List<Drawing>, needles: List<Drawing> }

fn Cab.new() -> Cab {
  screen = Patch(Rect(0, 0, width, height))
  var cab = Cab {
    screen,
    pixels: List.filled(screen.buffer_size(), iron),
    dials: gauges.map(gauge => gauge.dial()),
    needles: gauges.map(gauge => gauge.needle(0.0)),
  }

  cab.repaint(screen.area)
  cab
}

// Clears a patch and draws the whole scene into it.
fn Cab.repaint(edit self, changed: Rect) {
  patch = @screen.clip(changed)
  patch.fill(edit @pixels, iron)
  for dial in @dials { dial.paint(patch, edit @pixels) }
  for needle in @needles { needle.paint(patch, edit @pixels) }
}

// Moves a needle, and returns the rectangle that was repainted.
fn Cab.show(edit self, gauge: Size, reading: F64) -> Rect {
  before = replace(edit @needles[gauge], gauges[gauge].needle(reading))
  changed = before.bounds.union(@needles[gauge].bounds)
  @repaint(changed)
  changed
}

// Returns the brake vacuum, the boiler pressure and the speed.
fn readings(frame: Int, edit rng: random.Rng) -> [F64; 3] {
  progress = F64(frame) / F64(frames)
  [
    min(21.0, 120.0 * progress) + 0.4 * rng.float(),
    245.0 - 34.0 * progress + 4.0 * rng.float(),
    64.0 * progress.sqrt() + 1.5 * rng.float(),
  ]
}

// Returns the pixels as a 32-bit BMP file.
fn bitmap(pixels: [Color]) -> List<u8> {
  header_size = 54
  var file = copy "BM".bytes

  // The negative height puts the top row first.
  for field in [header_size + 4 * pixels.size, 0, header_size, 40, width, -height] {
    file.put_le32(u32.wrap(field))
  }

  file.put_le16(1)   // Planes
  file.put_le16(32)  // Bits in a pixel
  file.grow_to(header_size, 0)
  for pixel in pixels { file.put_le32(pixel) }
  file
}

fn main() {
  var cab = Cab(), rng = random.new(4472), repainted = 0
  for frame in 0..frames {
    for gauge, reading in readings(frame, edit rng) {
      changed = cab.show(gauge, reading)
      repainted += (changed.right - changed.left) * (changed.bottom - changed.top)
    }
  }

  io.save("cab.bmp", bitmap(cab.pixels))
  share = 100 * repainted / (frames * width * height)
  Console.print(
    "{frames} frames, repainting {share}% of the screen on average. The last is in cab.bmp."
  )
}
