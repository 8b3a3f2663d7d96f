import patchdraw { Line }
import /tests/plain { points_in, whole_line }

test "moving the needles leaves the same picture as a full redraw" {
  var cab = Cab(), rng = random.new(1)
  for frame in 0..frames by 75 {
    for gauge, reading in readings(frame, edit rng) { _ = cab.show(gauge, reading) }

    var redrawn = copy cab
    redrawn.repaint(cab.screen.area)
    expect cab.pixels == redrawn.pixels
  }

  expect cab.pixels != Cab().pixels
}

// This doesn't go through `repaint`, which both sides of the test above depend on.
test "the cab shows every dial, with a needle over it at its latest reading" {
  shown = [21.0, 300.0, 37.5]
  var cab = Cab(), expected = List.filled(width * height, iron)
  for position, gauge in gauges {
    _ = cab.show(position, 12.0)
    _ = cab.show(position, shown[position])
    gauge.dial().paint(cab.screen, edit expected)
    gauge.needle(shown[position]).paint(cab.screen, edit expected)
  }

  expect cab.pixels == expected
}

// Returns the pixels that the gauges' markers change, with the PSI needle at a reading.
fn marked_pixels(pressure: F64) -> List<(Int, Int)> {
  var cab = Cab()
  _ = cab.show(1, pressure)
  var unmarked = Cab { ..cab, dials: gauges.map(gauge => Gauge { ..gauge, target: none }.dial()) }
  unmarked.repaint(cab.screen.area)
  points_in(cab.screen.area)
    .filter(((x, y)) => { cab.pixels[y * width + x] != unmarked.pixels[y * width + x] })
}

test "only the PSI gauge has a marker, from its centre to the tick at 240 and under the needle" {
  // 240 is 9 degrees above level, and its tick begins 146 pixels out. The boss and the tick cover
  // the marker's ends.
  path = whole_line(Line(425, 190, 569, 167))
  marked = marked_pixels(0.0)
  expect marked.all(point => path.has(point))
  expect path.map(point => if marked.has(point) { "#" } else { "." }).join("")
    == "..........{"######....".repeat(13)}####."

  // The needle's tip is at (567, 167), so one pixel shows beyond it and one just below it.
  expect marked_pixels(240.0) == [(568, 167), (565, 168)]
}

test "the saved picture is a BMP file, with its top row first and blue as each pixel's first byte" {
  var pixels = List.filled(width * height, iron)
  pixels[1] = 0xff11_2233
  file = bitmap(pixels)
  expect file.starts_with("BM") and file.size == 54 + 4 * 960 * 380
  expect file.le32(2) == u32(file.size) and file.le32(10) == 54 and file.le32(14) == 40
  expect file.le32(18) == 960 and file.le32(22) == u32.wrap(-380)
  expect file.le16(26) == 1 and file.le16(28) == 32 and file.le32(30) == 0
  expect file[58..62] == [0x33, 0x22, 0x11, 0xff]
}
