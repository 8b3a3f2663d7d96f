// Why walking a Quarter paints the path's pixels that are in its window, and no others.
part of patchdraw

spec fn Quarter.is_valid(self) -> Bool {
  0 <= @window.u_min <= @window.u_max <= @arc.a
    and 0 <= @window.v_min <= @window.v_max <= @arc.b
    and not @view.swaps
    and @patch.shows(@view, @window.u_min, @window.v_min)
    and @patch.shows(@view, @window.u_max, @window.v_max)
    and (not @is_mirrored or @is_whole())
}

spec fn Quarter.is_whole(self) -> Bool {
  not @view.flips_x and not @view.flips_y and @patch.shows(@view, -@window.u_max, -@window.v_max)
}

// The path's pixel that an item of the buffer stands for.
spec fn Quarter.u_at(self, index: Int) -> Int {
  if @is_mirrored { unsigned(@patch.u_at(@view, index)) } else { @patch.u_at(@view, index) }
}

spec fn Quarter.v_at(self, index: Int) -> Int {
  if @is_mirrored { unsigned(@patch.v_at(@view, index)) } else { @patch.v_at(@view, index) }
}

spec fn Quarter.paints(self, index: Int) -> Bool {
  @window.holds(@u_at(index), @v_at(index)) and @arc.lights(@u_at(index), @v_at(index))
}

spec fn Quarter.paints_before(self, u: Int, v: Int, index: Int) -> Bool {
  opaque
  @paints(index) and (@u_at(index) < u or @v_at(index) > v)
}

// Says whether a pen is at (u, v), and that's a pixel of the path in the window.
spec fn Quarter.holds(self, pen: Pen, u: Int, v: Int) -> Bool {
  @window.holds(u, v)
    and @arc.lights(u, v)
    and pen.at == @patch.place(@view, u, v)
    and (not @is_mirrored or pen.mirror_at == @patch.place(@view, -u, v))
    and pen.error == @arc.error(2 * u + 1, 2 * v - 1)
    and pen.u_slope == @arc.u_slope(u)
    and pen.v_slope == @arc.v_slope(v)
}

// Says whether `paint` stores to an item.
spec fn Quarter.touches(self, pen: Pen, index: Int) -> Bool {
  opposite = 2 * @patch.place(@view, 0, 0) - index
  index == pen.at
    or (@is_mirrored
      and (index == pen.mirror_at or opposite == pen.at or opposite == pen.mirror_at))
}

spec fn Quarter.can_paint(self, pen: Pen) -> Bool {
  (size, sum) = (@patch.end_index(), 2 * @patch.place(@view, 0, 0))
  0 <= pen.at < size
    and (not @is_mirrored
      or (0 <= pen.mirror_at < size
        and 0 <= sum - pen.at < size
        and 0 <= sum - pen.mirror_at < size))
}

proof fn pen_touches_its_pixel(quarter: Quarter, pen: Pen, u: Int, v: Int) {
  require quarter.is_valid(), quarter.holds(pen, u, v)
  claim quarter.can_paint(pen)
  claim every i: Int {
    if i >= 0 {
      quarter.touches(pen, i) == (quarter.u_at(i) == u and quarter.v_at(i) == v)
    }
  }

  spec (patch, view) = (quarter.patch, quarter.view)
  view_has_one_place(patch, view, u, v)
  if not quarter.is_mirrored { return }
  view_has_one_place(patch, view, -u, v)
  view_has_one_place(patch, view, u, -v)
  view_has_one_place(patch, view, -u, -v)
}

proof fn walk_starts(quarter: Quarter, u: Int, v: Int) {
  require quarter.is_valid()
  require quarter.arc.enters_at(quarter.window.u_min, quarter.window.v_max, u, v)
  claim every i: Int { not quarter.paints_before(u, v, i) }

  entry_is_first(quarter.arc, quarter.window.u_min, quarter.window.v_max, u, v)
}

// Painting a pixel adds just that pixel, and once the path leaves the window there are no more.
proof fn walk_advances(quarter: Quarter, pen: Pen, u: Int, v: Int) {
  require quarter.is_valid(), quarter.holds(pen, u, v)

  spec (next_u, next_v) = (quarter.arc.next(u, v).0, quarter.arc.next(u, v).1)
  claim quarter.can_paint(pen), if next_v >= 0 { quarter.arc.lights(next_u, next_v) }
  claim every i: Int {
    if i >= 0 {
      quarter.paints_before(next_u, next_v, i)
        == (quarter.paints_before(u, v, i) or quarter.touches(pen, i))
    }
  }

  claim if not quarter.window.holds(next_u, next_v) {
    every i: Int {
      quarter.paints_before(next_u, next_v, i) == quarter.paints(i)
    }
  }

  // No pass is wasted: each paints a visible pixel that the walk hasn't painted yet.
  claim quarter.paints(pen.at), not quarter.paints_before(u, v, pen.at)

  pen_touches_its_pixel(quarter, pen, u, v)
  path_steps(quarter.arc, u, v)
}

// The arithmetic behind a pen's next step, and behind its test for having left the window.
proof fn pen_steps(quarter: Quarter, pen: Pen, u: Int, v: Int) {
  require quarter.is_valid(), quarter.holds(pen, u, v)

  spec (arc, window) = (quarter.arc, quarter.window)
  spec (aa, bb) = (arc.a * arc.a, arc.b * arc.b)
  spec (next_u, next_v) = (arc.next(u, v).0, arc.next(u, v).1)
  spec moves_v = pen.error > max(bb - pen.u_slope, pen.v_slope - 3 * aa)
  spec moves_u = not moves_v or pen.error <= min(aa - pen.v_slope, pen.u_slope - 3 * bb)
  claim next_u == u + Int(moves_u), next_v == v - Int(moves_v)

  // In the flat and the steep stretch, one comparison is enough.
  claim if pen.u_slope + pen.v_slope <= aa + bb {
    moves_u and moves_v == (pen.error + pen.u_slope > bb)
  }

  claim if pen.u_slope + pen.v_slope >= 5 * aa + 3 * bb {
    moves_v and moves_u == (pen.error + pen.v_slope <= aa)
  }

  claim arc.u_slope(next_u) == pen.u_slope + if moves_u { 4 * bb } else { 0 }
  claim arc.v_slope(next_v) == pen.v_slope + if moves_v { 4 * aa } else { 0 }
  claim arc.error(2 * next_u + 1, 2 * next_v - 1)
    == pen.error
      + (if moves_u { 2 * pen.u_slope } else { 0 })
      + (if moves_v { 2 * pen.v_slope } else { 0 })

  spec (patch, view) = (quarter.patch, quarter.view)
  spec u_step = if moves_u { patch.place(view, 1, 0) - patch.place(view, 0, 0) } else { 0 }
  spec v_step = if moves_v { patch.place(view, 0, 1) - patch.place(view, 0, 0) } else { 0 }
  claim patch.place(view, next_u, next_v) == pen.at + u_step - v_step
  claim if quarter.is_mirrored {
    patch.place(view, -next_u, next_v) == pen.mirror_at - u_step - v_step
  }

  claim (arc.u_slope(next_u) > arc.u_slope(window.u_max)) == (next_u > window.u_max)
  claim (arc.v_slope(next_v) > arc.v_slope(window.v_min)) == (next_v < window.v_min)

  error_steps(arc, u, v)
  places_are_a_row_apart(patch, view, u, v)
}
