part of patchdraw

// A shape's own axes, u and v. They're x and y measured from the origin here, and then flipped or
// swapped, so that one loop can draw a line in any octant or any quarter of an ellipse.
type View { x: Coordinate, y: Coordinate, flips_x: Bool, flips_y: Bool, swaps: Bool }

// A rectangle on a view's axes. It includes all four of its edges.
type Window { u_min: Int, u_max: Int, v_min: Int, v_max: Int }

inline fn View.flips_v(self) -> Bool {
  if @swaps { @flips_x } else { @flips_y }
}

inline fn View.window(self, area: Rect) -> Window {
  (x_min, x_max) = offsets(area.left, area.right, @x, @flips_x)
  (y_min, y_max) = offsets(area.top, area.bottom, @y, @flips_y)
  if @swaps {
    Window { u_min: y_min, u_max: y_max, v_min: x_min, v_max: x_max }
  } else {
    Window { u_min: x_min, u_max: x_max, v_min: y_min, v_max: y_max }
  }
}

// Returns the least and greatest offsets of start..end from an origin, on an axis that may be
// flipped.
inline fn offsets(start: Int, end: Int, origin: Int, flips: Bool) -> (Int, Int) {
  if flips { (origin - (end - 1), origin - start) } else { (start - origin, end - 1 - origin) }
}

// Returns where a view's pixel (u, v) is in the buffer.
inline fn Patch.index_in(self, view: View, u: Int, v: Int) -> Int {
  proved require @shows(view, u, v)
  claim result == @place(view, u, v)

  (across, down) = if view.swaps { (v, u) } else { (u, v) }
  x = if view.flips_x { view.x - across } else { view.x + across }
  y = if view.flips_y { view.y - down } else { view.y + down }
  (y - @frame.top) * @stride + (x - @frame.left)
}

// Returns how far that index moves when u grows by 1, and when v does.
inline fn Patch.steps_in(self, view: View) -> (Int, Int) {
  claim result.0 == @place(view, 1, 0) - @place(view, 0, 0)
  claim result.1 == @place(view, 0, 1) - @place(view, 0, 0)
  claim -max_stride <= result.0 <= max_stride, -max_stride <= result.1 <= max_stride

  x_step = if view.flips_x { -1 } else { 1 }
  y_step = if view.flips_y { -@stride } else { @stride }
  if view.swaps { (y_step, x_step) } else { (x_step, y_step) }
}
