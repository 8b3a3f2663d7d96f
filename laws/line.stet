// A line reaches both of its ends without a break, whichever comes first.
part of proved

pub proof fn a_line_has_both_ends(line: Line) {
  claim line.lights(line.x0, line.y0), line.lights(line.x1, line.y1)
}

// Each of a line's pixels is joined to both ends, and so the ends are joined to each other.
pub proof fn a_line_has_no_breaks(line: Line, x: Int, y: Int) {
  require line.lights(x, y)
  claim Shape.line(line).joins(x, y, line.x0, line.y0)
  claim Shape.line(line).joins(x, y, line.x1, line.y1)

  // The reason is the same for each end.
  line_joins_end(line, x, y, line.x0, line.y0)
  line_joins_end(line, x, y, line.x1, line.y1)
}

pub proof fn either_end_can_come_first(line: Line, reversed: Line, x: Int, y: Int) {
  require (reversed.x0, reversed.y0, reversed.x1, reversed.y1)
    == (line.x1, line.y1, line.x0, line.y0)
  claim line.lights(x, y) == reversed.lights(x, y)
}
