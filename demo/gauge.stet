// What a gauge looks like: an enamel face in a brass rim, a scale over three quarters of a turn
// that may end in a red zone, perhaps a dashed marker, and a needle.
import patchdraw { Color, DashedLine, Ellipse, Line, Ring, Sector, Triangle }
import ./drawing { Drawing }

const brass: [Color] = [
  0xff5c_4416, 0xff9a_7628, 0xffd8_b050, 0xfff4_dc90, 0xffd8_b050, 0xffb4_8c34, 0xff9a_7628,
  0xff5c_4416,
]

const cream: Color = 0xfff2_e8cc
const grey: Color = 0xff8c_8a80
const red: Color = 0xffe8_4c38
const dark_red: Color = 0xff8c_1810
const enamel: Color = 0xff14_3028

pub data Gauge {
  title: Text,
  centre: (Int, Int),
  radii: (Int, Int),
  full_scale: Int,
  numbered_every: Int,

  // Readings above this are marked in red.
  safe_limit: Int,

  // The reading to aim for, which gets a dashed marker.
  target: Int? = none,
}

pub fn Gauge.dial(self) -> Drawing {
  var dial = Drawing()
  add_rimmed_face(edit dial, @ellipse(1), enamel)
  dial.add(:sector(@red_zone()), dark_red)
  dial.add_ellipse(@centre, (@radii.0 - 6, @radii.1 - 6), grey)
  dial.add_text(@title, (@centre.0, @centre.1 + @radii.1 * 2 / 3), 3, brass[2])

  // The marker ends where a short tick begins, and passes under any number in its way.
  if @target is some(target) {
    (x, y) = @point(F64(target), 14)
    dial.add(:dashed_line(DashedLine(Line(@centre.0, @centre.1, x, y), 6, 4)), brass[2])
  }

  ticks = 5 * @full_scale / @numbered_every
  for tick in 0..=ticks {
    reading = F64(@full_scale * tick) / F64(ticks)
    color = if reading > F64(@safe_limit) { red } else { cream }
    is_numbered = tick % 5 == 0
    dial.add_line(@point(reading, 7), @point(reading, if is_numbered { 22 } else { 14 }), color)
    if is_numbered { dial.add_text("{reading}", @point(reading, 41), 2, color) }
  }

  dial
}

// The needle tapers from its tail to its tip, under a brass boss.
pub fn Gauge.needle(self, reading: F64) -> Drawing {
  var needle = Drawing()
  tip = @point(reading, 16)
  tail = (@centre.0 - (tip.0 - @centre.0) / 5, @centre.1 - (tip.1 - @centre.1) / 5)

  // The tail's corners are this far to each side of it.
  heading = F64(tip.1 - @centre.1).atan2(F64(tip.0 - @centre.0))
  (x, y) = (nearest(-5.0 * heading.sin()), nearest(5.0 * heading.cos()))
  blade = Triangle(tip.0, tip.1, tail.0 + x, tail.1 + y, tail.0 - x, tail.1 - y)
  needle.add(:triangle(blade), cream)

  add_rimmed_face(edit needle, Ellipse(@centre.0, @centre.1, 0, 0), brass[0])
  needle
}

// Each ring's hole is all that has been drawn so far, so there are no pinholes.
fn add_rimmed_face(edit drawing: Drawing, face: Ellipse, color: Color) {
  drawing.add(:solid_ellipse(face), color)
  for step, shade in brass {
    (a, b) = (face.x_radius + step, face.y_radius + step)
    drawing.add(:ring(Ring(Ellipse(face.x, face.y, a + 1, b + 1), a, b)), shade)
  }
}

// Returns the band behind the ticks, from the safe limit to full scale. It's empty if those are the
// same. An oval dial's scale is stretched, so the directions come from points on the scale.
fn Gauge.red_zone(self) -> Sector {
  hole = @ellipse(15)
  band = Ring(@ellipse(6), hole.x_radius, hole.y_radius)
  Sector.of_ring(band, @offset(F64(@safe_limit), 10), @offset(F64(@full_scale), 10))
}

fn Gauge.ellipse(self, inset: Int) -> Ellipse {
  Ellipse(@centre.0, @centre.1, @radii.0 - inset, @radii.1 - inset)
}

// Returns the pixel that a reading points at, some way in from the rim.
fn Gauge.point(self, reading: F64, inset: Int) -> (Int, Int) {
  (across, down) = @offset(reading, inset)
  (@centre.0 + across, @centre.1 + down)
}

// The same, measured from the centre.
fn Gauge.offset(self, reading: F64, inset: Int) -> (Int, Int) {
  angle = (135.0 + 270.0 * reading / F64(@full_scale)).to_radians()
  (nearest(angle.cos() * F64(@radii.0 - inset)), nearest(angle.sin() * F64(@radii.1 - inset)))
}

fn nearest(offset: F64) -> Int { offset.round().to_int() else panic("a reading isn't finite") }
