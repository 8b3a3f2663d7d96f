// How the items of a buffer correspond to pixels.
part of patchdraw

spec fn Window.holds(self, u: Int, v: Int) -> Bool {
  @u_min <= u <= @u_max and @v_min <= v <= @v_max
}

spec fn Span.holds(self, x: Int) -> Bool { @start <= x < @end }

// Says whether an item of the buffer is in the patch, and in row y.
spec fn Patch.covers_in_row(self, y: Int, index: Int) -> Bool {
  @covers(index) and @y_at(index) == y
}

// These convert between a view's axes and the plane's, for claims.
spec fn View.x_of(self, u: Int, v: Int) -> Int {
  @x + signed(if @swaps { v } else { u }, @flips_x)
}

spec fn View.y_of(self, u: Int, v: Int) -> Int {
  @y + signed(if @swaps { u } else { v }, @flips_y)
}

spec fn View.u_of(self, x: Int, y: Int) -> Int {
  if @swaps { signed(y - @y, @flips_y) } else { signed(x - @x, @flips_x) }
}

spec fn View.v_of(self, x: Int, y: Int) -> Int {
  if @swaps { signed(x - @x, @flips_x) } else { signed(y - @y, @flips_y) }
}

spec fn signed(n: Int, flips: Bool) -> Int {
  if flips { -n } else { n }
}

spec fn Patch.u_at(self, view: View, index: Int) -> Int { view.u_of(@x_at(index), @y_at(index)) }
spec fn Patch.v_at(self, view: View, index: Int) -> Int { view.v_of(@x_at(index), @y_at(index)) }

spec fn Patch.shows(self, view: View, u: Int, v: Int) -> Bool {
  @area.holds(view.x_of(u, v), view.y_of(u, v))
}

spec fn Patch.place(self, view: View, u: Int, v: Int) -> Int {
  opaque
  @index_for(view.x_of(u, v), view.y_of(u, v))
}

// Says whether the patch's corners are all between (0, 0) and (u_limit, v_limit).
spec fn Patch.shows_only(self, view: View, u_limit: Int, v_limit: Int) -> Bool {
  0 <= view.u_of(@area.left, @area.top) <= u_limit
    and 0 <= view.v_of(@area.left, @area.top) <= v_limit
    and 0 <= view.u_of(@area.right - 1, @area.bottom - 1) <= u_limit
    and 0 <= view.v_of(@area.right - 1, @area.bottom - 1) <= v_limit
}

// Each pixel of the frame is at one place in the buffer, and no other.
proof fn pixel_has_one_place(patch: Patch, x: Int, y: Int) {
  require patch.frame.holds(x, y)

  spec index = patch.index_for(x, y)
  claim 0 <= index < patch.end_index()
  claim patch.x_at(index) == x and patch.y_at(index) == y
  claim every i: Int {
    if i >= 0 and patch.x_at(i) == x and patch.y_at(i) == y { i == index }
  }
}

proof fn same_layout(patch: Patch, other: Patch) {
  require patch.frame == other.frame, patch.stride == other.stride
  claim every i: Int { patch.x_at(i) == other.x_at(i) }
  claim every i: Int { patch.y_at(i) == other.y_at(i) }
  claim patch.end_index() == other.end_index()
}

proof fn view_has_one_place(patch: Patch, view: View, u: Int, v: Int) {
  require patch.shows(view, u, v)

  spec index = patch.place(view, u, v)
  claim 0 <= index < patch.end_index()
  claim patch.covers(index), patch.u_at(view, index) == u, patch.v_at(view, index) == v
  claim every i: Int {
    if i >= 0 and patch.u_at(view, i) == u and patch.v_at(view, i) == v { i == index }
  }

  // A view only renames the plane's pixels.
  pixel_has_one_place(patch, view.x_of(u, v), view.y_of(u, v))
}

// From a patch's first pixel to its last, it's the start of each stride's worth of items.
proof fn area_is_rows(patch: Patch, first: Int, end: Int) {
  spec (area, width) = (patch.area, patch.area.right - patch.area.left)

  require area.has_pixels(), first == patch.index_for(area.left, area.top)
  require end == patch.index_for(area.right - 1, area.bottom - 1) + 1

  claim 0 <= first, first + width <= end <= patch.end_index()
  claim (end - first - width) % patch.stride == 0
  claim every i: Int {
    if i >= 0 {
      patch.covers(i) == (first <= i < end and (i - first) % patch.stride < width)
    }
  }
}

proof fn places_are_a_row_apart(patch: Patch, view: View, u: Int, v: Int) {
  claim if not (view.flips_x or view.flips_y or view.swaps) {
    patch.place(view, -u, v) == patch.place(view, u, v) - 2 * u
      and patch.place(view, 1, 0) - patch.place(view, 0, 0) == 1
      and patch.place(view, 0, 1) - patch.place(view, 0, 0) == patch.stride
  }
}
