// Steps along an arc's path.
//
// The path is flat at first, where every step moves along u, and steep at the end, where every step
// moves along v. Each of those stretches has a loop that makes only one choice, without a branch.
// The bend between them is usually two or three pixels.
part of patchdraw

// The part of an arc that's in a window, and where that is in a patch. If it's mirrored, the whole
// ellipse is in the patch, and the other three quarters are painted along with it.
type Quarter { patch: Patch, arc: Arc, view: View, window: Window, is_mirrored: Bool }

// A pixel (u, v) of the path. The error term is kept for the corner that it shares with the three
// that could be next, and a step along u or v adds twice that axis's slope to it. `at` is the
// pixel's index, and in a mirrored quarter `mirror_at` is that of (-u, v).
//
// The slopes grow with each step, so they stand in for u and v, for which the loops
// have no registers to spare.
type Pen { at: Int, mirror_at: Int, error: Int, u_slope: Int, v_slope: Int }

inline fn Arc.u_slope_at(self, u: Radius) -> Int {
  claim result == @u_slope(u)

  @b * @b * (4 * u + 4)
}

inline fn Arc.v_slope_at(self, v: Radius) -> Int {
  claim result == @v_slope(v)

  @a * @a * (4 - 4 * v)
}

// The sum of a pen's slopes is 4 * (b² * (u + 1) - a² * (v - 1)), and the curve is at 45° where
// b² * u = a² * v. The sum is at most this if (u + 3/4, v - 3/4) is still on the flat side of that
// line. The pen's pixel isn't past the arc, and with that margin, (u, v - 1) has to be short of it.
// So u always grows. `pen_steps` proves this limit and the next.
inline fn Arc.flat_limit(self) -> Int { @a * @a + @b * @b }

// The sum is at least this if (u + 1/4, v + 1/4) is on the steep side. The pen's pixel isn't short
// of the arc, and with that margin, (u + 1, v) has to be past it. So v always falls.
inline fn Arc.steep_limit(self) -> Int { 5 * (@a * @a) + 3 * (@b * @b) }

// Paints the path from a spot on it until it leaves the window.
inline fn Quarter.walk(self, edit pixels: [Color], first: Spot, color: Color) {
  proved require pixels.size >= @patch.end_index(), @is_valid(), @window.holds(first.u, first.v)
  proved require @arc.has_spot(first),
    @arc.enters_at(@window.u_min, @window.v_max, first.u, first.v)
  claim is_painted(pixels, old pixels, color, i => @paints(i))

  spec var u: Int = first.u
  spec var v: Int = first.v
  proof walk_starts(self, u, v)
  proof places_are_a_row_apart(@patch, @view, u, v)
  at = @patch.index_in(@view, first.u, first.v)
  var pen = Pen {
    at,
    mirror_at: if @is_mirrored { at - 2 * first.u } else { 0 },
    error: @arc.error_near(first, 1, -1),
    u_slope: @arc.u_slope_at(first.u),
    v_slope: @arc.v_slope_at(first.v),
  }

  (aa, bb) = (@arc.a * @arc.a, @arc.b * @arc.b)

  // The flat stretch. In each loop the pen is at (u, v), and the path is painted up to there.
  while pen.u_slope + pen.v_slope <= @arc.flat_limit() {
    invariant @is_small(pen)  // A build needs this to drop the overflow guards.
    invariant @holds(pen, u, v)  // The pen is at (u, v).
    invariant is_painted(pixels, old pixels, color, i => @paints_before(u, v, i))  // Done so far
    decreases max_term - pen.u_slope - pen.v_slope

    proof walk_advances(self, pen, u, v)
    proof pen_steps(self, pen, u, v)
    @paint(edit pixels, pen, color)

    // v falls too if (u + 1, v - 1/2), between the two candidates, is outside the curve.
    lower = @moved_v(pen)
    pen = @moved_u(if pen.error + pen.u_slope > bb { lower } else { pen })

    spec next = @arc.next(u, v)
    spec u = next.0
    spec v = next.1
    if @has_left(pen) { return }
  }

  // The bend.
  while pen.u_slope + pen.v_slope < @arc.steep_limit() {
    invariant @is_small(pen)  // A build needs this to drop the overflow guards.
    invariant @holds(pen, u, v)  // The pen is at (u, v).
    invariant is_painted(pixels, old pixels, color, i => @paints_before(u, v, i))  // Done so far
    decreases max_term - pen.u_slope - pen.v_slope

    proof walk_advances(self, pen, u, v)
    proof pen_steps(self, pen, u, v)
    @paint(edit pixels, pen, color)

    // The path takes (u + 1, v) unless that's past the arc, or (u, v - 1) unless that's short of
    // it, or else the diagonal. `error_steps` derives both tests from the corner's error term.
    moves_v = pen.error > max(bb - pen.u_slope, pen.v_slope - 3 * aa)
    moves_u = not moves_v or pen.error <= min(aa - pen.v_slope, pen.u_slope - 3 * bb)
    if moves_u { pen = @moved_u(pen) }
    if moves_v { pen = @moved_v(pen) }

    spec next = @arc.next(u, v)
    spec u = next.0
    spec v = next.1
    if @has_left(pen) { return }
  }

  // The steep stretch.
  loop {
    invariant @is_small(pen), pen.u_slope + pen.v_slope >= @arc.steep_limit()
    invariant @holds(pen, u, v)  // The pen is at (u, v).
    invariant is_painted(pixels, old pixels, color, i => @paints_before(u, v, i))  // Done so far
    decreases max_term - pen.u_slope - pen.v_slope

    proof walk_advances(self, pen, u, v)
    proof pen_steps(self, pen, u, v)
    @paint(edit pixels, pen, color)

    // u grows too unless (u + 1/2, v - 1), between the two candidates, is outside the curve.
    further = @moved_u(pen)
    pen = @moved_v(if pen.error + pen.v_slope <= aa { further } else { pen })

    spec next = @arc.next(u, v)
    spec u = next.0
    spec v = next.1
    if @has_left(pen) { return }
  }
}

inline fn Quarter.paint(self, edit pixels: [Color], pen: Pen, color: Color) {
  proved require pixels.size >= @patch.end_index(), @is_valid(), @can_paint(pen)
  claim is_painted(pixels, old pixels, color, i => @touches(pen, i))

  if not @is_mirrored {
    pixels[pen.at] = color
    return
  }

  // Two pixels that are opposite each other have the centre's index half way between theirs.
  sum = 2 * @patch.index_in(@view, 0, 0)
  put(edit pixels, pen.at, color)
  put(edit pixels, pen.mirror_at, color)
  put(edit pixels, sum - pen.at, color)
  put(edit pixels, sum - pen.mirror_at, color)
}

// A whole ellipse is seldom in the cache. Stores miss it one at a time, and prefetches don't.
inline fn put(edit pixels: [Color], at: Int, color: Color) {
  pixels.prefetch(at)
  pixels[at] = color
}

// These bounds are loose, but simple enough for a build to prove, so that the loops need no
// overflow guards.
spec fn Quarter.is_small(self, pen: Pen) -> Bool {
  0 <= pen.u_slope <= max_term / 4
    and -max_term / 4 <= pen.v_slope <= 4 * @arc.a * @arc.a
    and -2 * max_term <= pen.error <= 3 * max_term + pen.u_slope + 2 * pen.v_slope
}

inline fn Quarter.has_left(self, pen: Pen) -> Bool {
  pen.u_slope > @arc.u_slope_at(@window.u_max) or pen.v_slope > @arc.v_slope_at(@window.v_min)
}

inline fn Quarter.moved_u(self, pen: Pen) -> Pen {
  Pen {
    ..pen,
    at: pen.at + @patch.steps_in(@view).0,
    mirror_at: if @is_mirrored { pen.mirror_at - 1 } else { 0 },
    error: pen.error + 2 * pen.u_slope,
    u_slope: pen.u_slope + 4 * @arc.b * @arc.b,
  }
}

inline fn Quarter.moved_v(self, pen: Pen) -> Pen {
  Pen {
    ..pen,
    at: pen.at - @patch.steps_in(@view).1,
    mirror_at: if @is_mirrored { pen.mirror_at - @patch.stride } else { 0 },
    error: pen.error + 2 * pen.v_slope,
    v_slope: pen.v_slope + 4 * @arc.a * @arc.a,
  }
}
