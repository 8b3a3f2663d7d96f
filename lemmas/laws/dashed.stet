// Why the steps that dashes are measured in count a line's pixels.
part of proved

// A line that isn't steep crosses no more rows than columns between any two of its pixels.
proof fn nearest_rises_slowly(u: Int, v: Int, p: Int, q: Int, run: Int, rise: Int) {
  spec has_both = is_nearest(u, v, run, rise) and is_nearest(p, q, run, rise)
  claim if has_both and distance(0, rise) <= distance(0, run) { distance(v, q) <= distance(u, p) }

  spec (width, height) = (distance(0, run), distance(0, rise))
  if not has_both or height > width { return }

  // Rounding two pixels adds less than one row to what the true line rises between them.
  prove (distance(v, q) - 1) * width < distance(u, p) * height
}

proof fn line_rises_slowly(line: Line, x: Int, y: Int, other_x: Int, other_y: Int) {
  require line.lights(x, y), line.lights(other_x, other_y)

  spec (run, rise) = (line.x1 - line.x0, line.y1 - line.y0)
  spec (across, down) = (distance(x, other_x), distance(y, other_y))
  claim if distance(0, rise) > distance(0, run) { across <= down } else { down <= across }

  spec (u, v, p, q) = (x - line.x0, y - line.y0, other_x - line.x0, other_y - line.y0)
  nearest_rises_slowly(u, v, p, q, run, rise)
  nearest_rises_slowly(v, u, q, p, rise, run)
}
