// A list of coloured shapes, which can be painted into any patch.
import patchdraw { Color, DashedLine, Ellipse, Line, Patch, Rect, Ring, Sector, Triangle }

pub type Shape =
  | line(Line)
  | dashed_line(DashedLine)
  | ellipse(Ellipse)
  | solid_ellipse(Ellipse)
  | ring(Ring)
  | sector(Sector)
  | triangle(Triangle)

pub type Drawing { shapes: List<(Shape, Color)> = [], pub readonly bounds: Rect = Rect(0, 0, 0, 0) }

pub fn Drawing.new() -> Drawing { Drawing {} }

pub fn Drawing.add(edit self, shape: Shape, color: Color) {
  @shapes.push((shape, color))
  @bounds = @bounds.union(match shape {
    :line(line) => line.bounds()
    :dashed_line(dashed) => dashed.bounds()
    :ellipse(ellipse) | :solid_ellipse(ellipse) => ellipse.bounds()
    :ring(ring) => ring.bounds()
    :sector(sector) => sector.bounds()
    :triangle(triangle) => triangle.bounds()
  })
}

pub fn Drawing.add_line(edit self, from: (Int, Int), to: (Int, Int), color: Color) {
  @add(:line(Line(from.0, from.1, to.0, to.1)), color)
}

pub fn Drawing.add_ellipse(edit self, centre: (Int, Int), radii: (Int, Int), color: Color) {
  @add(:ellipse(Ellipse(centre.0, centre.1, radii.0, radii.1)), color)
}

// Adds centred text, in letters that are 4 * scale wide and 6 * scale tall.
pub fn Drawing.add_text(edit self, text: Str, centre: (Int, Int), scale: Int, color: Color) {
  top = centre.1 - 3 * scale
  for position, letter in text.bytes {
    left = centre.0 + (6 * position - 3 * text.size + 1) * scale
    points = stroke(letter).words().map(point => {
      (left + Int(point[0] - '0') * scale, top + Int(point[1] - '0') * scale)
    })

    for i in 1..points.size { @add_line(points[i - 1], points[i], color) }
  }
}

pub fn Drawing.paint(self, patch: Patch, edit pixels: [Color]) {
  if patch.clip(@bounds).area.is_empty() { return }
  for (shape, color) in @shapes {
    match shape {
      :line(line) => patch.draw_line(edit pixels, line, color)
      :dashed_line(dashed) => patch.draw_dashed_line(edit pixels, dashed, color)
      :ellipse(ellipse) => patch.draw_ellipse(edit pixels, ellipse, color)
      :solid_ellipse(ellipse) => patch.draw_solid_ellipse(edit pixels, ellipse, color)
      :ring(ring) => patch.draw_ring(edit pixels, ring, color)
      :sector(sector) => patch.draw_sector(edit pixels, sector, color)
      :triangle(triangle) => patch.draw_triangle(edit pixels, triangle, color)
    }
  }
}

// Returns the points that a pen joins to write a letter, each as an x digit and a y digit.
fn stroke(letter: u8) -> Str {
  match letter {
    '0' => "10 30 41 45 36 16 05 01 10"
    '1' => "11 20 26 16 36"
    '2' => "01 10 30 41 42 06 46"
    '3' => "01 10 30 41 42 33 23 33 44 45 36 16 05"
    '4' => "36 30 04 44"
    '5' => "40 00 02 32 43 45 36 16 05"
    '6' => "30 10 01 05 16 36 45 44 33 03"
    '7' => "00 40 16"
    '8' => "13 02 01 10 30 41 42 33 13 04 05 16 36 45 44 33"
    '9' => "16 36 45 41 30 10 01 02 13 43"
    'A' => "06 02 20 42 46 44 04"
    'C' => "41 30 10 01 05 16 36 45"
    'H' => "00 06 03 43 40 46"
    'I' => "10 30 20 26 16 36"
    'M' => "06 00 23 40 46"
    'P' => "06 00 30 41 42 33 03"
    'S' => "41 30 10 01 02 13 33 44 45 36 16 05"
    'V' => "00 26 40"
    else => panic("the font has no {Char(letter)}")
  }
}
