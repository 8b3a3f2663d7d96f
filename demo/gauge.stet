// What a gauge looks like: a brass rim, a scale over three quarters of a turn, and a needle.
import patchdraw { Color }
import ./drawing { Drawing }

const brass: [Color] = [
  0xff5c_4416, 0xff9a_7628, 0xffd8_b050, 0xfff4_dc90, 0xffd8_b050, 0xffb4_8c34, 0xff9a_7628,
  0xff5c_4416,
]

const cream: Color = 0xfff2_e8cc
const grey: Color = 0xff8c_8a80
const red: Color = 0xffe8_4c38

pub data Gauge {
  title: Text,
  centre: (Int, Int),
  radii: (Int, Int),
  full_scale: Int,
  numbered_every: Int,

  // Readings above this are marked in red.
  safe_limit: Int,
}

pub fn Gauge.dial(self) -> Drawing {
  var dial = Drawing()
  add_brass_ring(edit dial, @centre, @radii)
  dial.add_ellipse(@centre, (@radii.0 - 6, @radii.1 - 6), grey)
  dial.add_text(@title, (@centre.0, @centre.1 + @radii.1 * 2 / 3), 3, brass[2])

  ticks = 5 * @full_scale / @numbered_every
  for tick in 0..=ticks {
    reading = F64(@full_scale * tick) / F64(ticks)
    color = if reading > F64(@safe_limit) { red } else { cream }
    is_numbered = tick % 5 == 0
    dial.add_line(@point(reading, 7), @point(reading, if is_numbered { 22 } else { 14 }), color)
    if is_numbered { dial.add_text("{reading}", @point(reading, 41), 2, color) }
  }

  dial
}

// The needle is a fan of lines from its tip to its tail, under a brass boss.
pub fn Gauge.needle(self, reading: F64) -> Drawing {
  var needle = Drawing()
  tip = @point(reading, 16)
  tail = (@centre.0 - (tip.0 - @centre.0) / 5, @centre.1 - (tip.1 - @centre.1) / 5)
  for y in -3..=3 {
    for x in -3..=3 {
      if x * x + y * y <= 9 { needle.add_line((tail.0 + x, tail.1 + y), tip, cream) }
    }
  }

  add_brass_ring(edit needle, @centre, (1, 1))
  needle
}

// Only one radius grows at a time, since growing both would leave pinholes between the outlines.
fn add_brass_ring(edit drawing: Drawing, centre: (Int, Int), radii: (Int, Int)) {
  for step, color in brass {
    drawing.add_ellipse(centre, (radii.0 + step - 1, radii.1 + step), color)
    drawing.add_ellipse(centre, (radii.0 + step, radii.1 + step), color)
  }
}

// Returns the pixel that a reading points at, some way in from the rim.
fn Gauge.point(self, reading: F64, inset: Int) -> (Int, Int) {
  angle = (135.0 + 270.0 * reading / F64(@full_scale)).to_radians()
  (
    @centre.0 + nearest(angle.cos() * F64(@radii.0 - inset)),
    @centre.1 + nearest(angle.sin() * F64(@radii.1 - inset)),
  )
}

fn nearest(offset: F64) -> Int { offset.round().to_int() else panic("a reading isn't finite") }
