// A dashed line is part of its line, reaches both ends, and is measured in the line's own pixels.
part of proved

pub proof fn a_dashed_line_stays_on_its_line(dashed: DashedLine, x: Int, y: Int) {
  claim if dashed.lights(x, y) { dashed.line.lights(x, y) }
  claim dashed.bounds() == dashed.line.bounds()
}

// So a marker reaches the scale, whatever its lengths.
pub proof fn a_dashed_line_has_both_ends(dashed: DashedLine) {
  spec line = dashed.line
  claim dashed.lights(line.x0, line.y0), dashed.lights(line.x1, line.y1)
}

// The count that dashes are measured by is 0 at the first end, changes by 1 between pixels that
// touch, and is different for each pixel. So a dash has as many pixels however the line slants.
pub proof fn steps_count_a_lines_pixels(line: Line, x: Int, y: Int, other_x: Int, other_y: Int) {
  require line.lights(x, y), line.lights(other_x, other_y)
  claim line.steps_to(line.x0, line.y0) == 0
  claim distance(line.steps_to(x, y), line.steps_to(other_x, other_y))
    == max(distance(x, other_x), distance(y, other_y))

  // Each of the three distances is along the line's longer axis.
  line_rises_slowly(line, x, y, other_x, other_y)
  line_rises_slowly(line, x, y, line.x0, line.y0)
  line_rises_slowly(line, other_x, other_y, line.x0, line.y0)
}
