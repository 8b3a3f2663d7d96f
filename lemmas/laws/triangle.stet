// Why a triangle has a line between two of its corners, whichever way round that runs.
part of proved

// A line has the pixels of any line whose ends are both among its own.
proof fn ends_decide_line(line: Line, other: Line, x: Int, y: Int) {
  claim if is_end(line, other.x0, other.y0)
      and is_end(line, other.x1, other.y1)
      and other.lights(x, y) {
    line.lights(x, y)
  }
}
