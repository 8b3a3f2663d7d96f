test "moving the needles leaves the same picture as a full redraw" {
  var cab = Cab(), rng = random.new(1)
  for frame in 0..frames by 75 {
    for gauge, reading in readings(frame, edit rng) { _ = cab.show(gauge, reading) }

    var redrawn = copy cab
    redrawn.repaint(cab.screen.area)
    expect cab.pixels == redrawn.pixels
  }

  expect cab.pixels != Cab().pixels
}

// This doesn't go through `repaint`, which both sides of the test above depend on.
test "the cab shows every dial, with a needle over it at its latest reading" {
  shown = [21.0, 300.0, 37.5]
  var cab = Cab(), expected = List.filled(width * height, iron)
  for position, gauge in gauges {
    _ = cab.show(position, 12.0)
    _ = cab.show(position, shown[position])
    gauge.dial().paint(cab.screen, edit expected)
    gauge.needle(shown[position]).paint(cab.screen, edit expected)
  }

  expect cab.pixels == expected
}

test "the saved picture is a BMP file, with its top row first and blue as each pixel's first byte" {
  var pixels = List.filled(width * height, iron)
  pixels[1] = 0xff11_2233
  file = bitmap(pixels)
  expect file.starts_with("BM") and file.size == 54 + 4 * 960 * 380
  expect file.le32(2) == u32(file.size) and file.le32(10) == 54 and file.le32(14) == 40
  expect file.le32(18) == 960 and file.le32(22) == u32.wrap(-380)
  expect file.le16(26) == 1 and file.le16(28) == 32 and file.le32(30) == 0
  expect file[58..62] == [0x33, 0x22, 0x11, 0xff]
}
