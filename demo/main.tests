test "moving the needles leaves the same picture as a full redraw" {
  var cab = Cab(), rng = random.new(1)
  for frame in 0..frames by 75 {
    for gauge, reading in readings(frame, edit rng) { _ = cab.show(gauge, reading) }

    var redrawn = copy cab
    redrawn.repaint(cab.screen.area)
    expect cab.pixels == redrawn.pixels
  }

  expect cab.pixels != Cab().pixels
}
