// The package's first rule: a patch matches a full redraw.
part of proved

// Inside its rectangle a patch gets what a full redraw gives, and outside it nothing changes.
pub fn redraw_both_ways(
  screen: Patch,
  rect: Rect,
  edit full: [Color],
  edit patched: [Color],
  line: Line,
  ellipse: Ellipse,
  colors: (Color, Color),
) {
  require full.size >= screen.buffer_size(), full == patched
  claim every i in 0..patched.size {
    patched[i]
      == if rect.holds(screen.x_at(i), screen.y_at(i)) { full[i] } else { (old patched)[i] }
  }

  claim every i in 0..full.size {
    if ellipse.paints(screen, i) {
      full[i] == colors.1
    } else {
      full[i] == if line.paints(screen, i) { colors.0 } else { (old full)[i] }
    }
  }

  screen.draw_line(edit full, line, colors.0)
  screen.draw_ellipse(edit full, ellipse, colors.1)

  patch = screen.clip(rect)
  patch.draw_line(edit patched, line, colors.0)
  patch.draw_ellipse(edit patched, ellipse, colors.1)
}
