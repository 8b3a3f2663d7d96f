// The package's first rule: a patch matches a full redraw, for any number of shapes of any kind.
part of proved

// Shapes and their colors, in the order that they're drawn.
pub type Layer = List<(Shape, Color)>

// Inside its rectangle a patch gets what a full redraw gives, and outside it nothing changes.
pub fn redraw_both_ways(
  screen: Patch,
  rect: Rect,
  edit full: [Color],
  edit patched: [Color],
  layer: Layer,
) {
  require full.size >= screen.buffer_size(), full == patched
  claim every i in 0..patched.size {
    patched[i]
      == if rect.holds(screen.x_at(i), screen.y_at(i)) { full[i] } else { (old patched)[i] }
  }

  claim is_drawn(screen, full, old full, layer)

  draw_layer(screen, edit full, layer)
  draw_layer(screen.clip(rect), edit patched, layer)
}

fn draw_layer(patch: Patch, edit pixels: [Color], layer: Layer) {
  require pixels.size >= patch.buffer_size()
  claim is_drawn(patch, pixels, old pixels, layer)

  for (shape, color) in layer {
    match shape {
      :line(line) => patch.draw_line(edit pixels, line, color)
      :dashed_line(dashed) => patch.draw_dashed_line(edit pixels, dashed, color)
      :ellipse(ellipse) => patch.draw_ellipse(edit pixels, ellipse, color)
      :solid_ellipse(ellipse) => patch.draw_solid_ellipse(edit pixels, ellipse, color)
      :ring(ring) => patch.draw_ring(edit pixels, ring, color)
      :sector(sector) => patch.draw_sector(edit pixels, sector, color)
      :triangle(triangle) => patch.draw_triangle(edit pixels, triangle, color)
    }
  }
}

spec fn is_drawn(patch: Patch, pixels: [Color], before: [Color], layer: [(Shape, Color)]) -> Bool {
  pixels.size == before.size and every i in 0..pixels.size {
    pixels[i]
      == if patch.covers(i) {
        color_over(before[i], layer, patch.x_at(i), patch.y_at(i))
      } else {
        before[i]
      }
  }
}

// Returns the color of the last shape that has a pixel, or else the color that's underneath.
spec fn color_over(under: Color, layer: [(Shape, Color)], x: Int, y: Int) -> Color {
  (shape, color) = layer.last() else return under
  if shape.lights(x, y) { color } else { color_over(under, layer[..layer.size - 1], x, y) }
}
