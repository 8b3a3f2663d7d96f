// Why an Arc's error term picks an ellipse's pixels.
part of patchdraw

spec fn Arc.error(self, half_u: Int, half_v: Int) -> Int { excess(@a, @b, half_u, half_v) }

spec fn Arc.past(self, u: Int, v: Int) -> Bool {
  opaque
  @error(2 * u, 2 * v - 1) > 0 and @error(2 * u - 1, 2 * v) > 0
}

spec fn Arc.short(self, u: Int, v: Int) -> Bool {
  opaque
  @error(2 * u, 2 * v + 1) <= 0 and @error(2 * u + 1, 2 * v) <= 0
}

spec fn Arc.lights(self, u: Int, v: Int) -> Bool {
  u >= 0 and v >= 0 and not @past(u, v) and not @short(u, v)
}

spec fn Arc.next(self, u: Int, v: Int) -> (Int, Int) {
  if not @past(u + 1, v) { return (u + 1, v) }
  if @short(u, v - 1) { (u + 1, v - 1) } else { (u, v - 1) }
}

spec fn Arc.u_slope(self, u: Int) -> Int {
  opaque
  @b * @b * (4 * u + 4)
}

spec fn Arc.v_slope(self, v: Int) -> Int {
  opaque
  @a * @a * (4 - 4 * v)
}

// Says whether one quarter of the ellipse paints an item of the buffer.
spec fn Ellipse.paints_in(self, patch: Patch, flips_x: Bool, flips_y: Bool, index: Int) -> Bool {
  @paints(patch, index)
    and (patch.x_at(index) < @x) == flips_x
    and (patch.y_at(index) < @y) == flips_y
}

spec fn Arc.has_spot(self, spot: Spot) -> Bool { spot.error == @error(2 * spot.u, 2 * spot.v) }

// Says whether the path has (u, v), and nothing before it that's within these limits.
spec fn Arc.enters_at(self, u_min: Int, v_max: Int, u: Int, v: Int) -> Bool {
  @lights(u, v)
    and u >= u_min
    and v <= v_max
    and (u == u_min or (v == v_max and @short(u - 1, v)))
    and (v == v_max or @past(u, v + 1))
}

// The error term grows with the distance from each axis.
proof fn error_grows(arc: Arc, p: Int, q: Int, far_p: Int, far_q: Int) {
  claim if p * p <= far_p * far_p and q * q <= far_q * far_q {
    arc.error(p, q) <= arc.error(far_p, far_q)
  }
}

proof fn turning_swaps_axes(arc: Arc, turned: Arc) {
  require turned.a == arc.b, turned.b == arc.a
  claim every p: Int, q: Int { turned.error(q, p) == arc.error(p, q) }
}

proof fn past_spreads(arc: Arc, u: Int, v: Int) {
  require u >= 0, v >= 0
  claim every p: Int, q: Int {
    if arc.past(u, v) and p >= u and q >= v { arc.past(p, q) }
  } by {
    error_grows(arc, 2 * u, 2 * v - 1, 2 * p, 2 * q - 1)
    error_grows(arc, 2 * u - 1, 2 * v, 2 * p - 1, 2 * q)
  }
}

proof fn short_spreads(arc: Arc, u: Int, v: Int) {
  claim every p: Int, q: Int {
    if arc.short(u, v) and 0 <= p <= u and 0 <= q <= v { arc.short(p, q) }
  } by {
    error_grows(arc, 2 * p, 2 * q + 1, 2 * u, 2 * v + 1)
    error_grows(arc, 2 * p + 1, 2 * q, 2 * u + 1, 2 * v)
  }
}

// A pixel that's neither past the arc nor short of it is one that the curve crosses.
proof fn arc_is_curve(arc: Arc, u: Int, v: Int) {
  claim if u >= 0 and v >= 0 {
    arc.lights(u, v) == (crosses(arc.a, arc.b, u, v) or crosses(arc.b, arc.a, v, u))
  }

  if u < 0 or v < 0 { return }
  spec centre = arc.error(2 * u, 2 * v)
  error_grows(arc, 2 * u - 1, 2 * v, 2 * u, 2 * v)
}

proof fn root_is_height(arc: Arc, half_u: Int, root: Int, half_v: Int) {
  spec scaled = arc.b * arc.b * (4 * arc.a * arc.a - half_u * half_u)
  spec quotient = scaled / (arc.a * arc.a)

  require scaled >= 0, root >= 0, root * root <= quotient < (root + 1) * (root + 1)

  claim if half_v >= 0 { (arc.error(half_u, half_v) <= 0) == (half_v <= root) }

  if half_v < 0 { return }
  prove arc.error(half_u, half_v) == half_v * half_v * (arc.a * arc.a) - scaled
}

proof fn entry_is_first(arc: Arc, u_min: Int, v_max: Int, u: Int, v: Int) {
  require u_min >= 0, arc.enters_at(u_min, v_max, u, v)
  claim every p: Int, q: Int {
    if arc.lights(p, q) and p >= u_min and q <= v_max { p >= u and q <= v }
  }

  past_spreads(arc, u, v + 1)
  short_spreads(arc, u - 1, v)
}

proof fn path_is_in_bounds(arc: Arc, u: Int, v: Int) {
  claim if arc.lights(u, v) { u <= arc.a and v <= arc.b }

  error_grows(arc, 2 * arc.a + 1, 0, 2 * u - 1, 2 * v)
  error_grows(arc, 2 * arc.a + 1, 0, 2 * u, 2 * v - 1)
}

// On the path, the error term is far from overflowing.
proof fn error_is_small(arc: Arc, u: Int, v: Int) {
  require arc.lights(u, v), u <= arc.a, v <= arc.b

  spec cube = max_radius * max_radius * max_radius
  claim -5 * cube <= arc.error(2 * u, 2 * v) <= 5 * cube

  spec (aa, bb) = (arc.a * arc.a, arc.b * arc.b)
  spec error = arc.error(2 * u, 2 * v)
  prove arc.error(2 * u, 2 * v - 1) == error - 4 * (aa * v) + aa
  prove arc.error(2 * u - 1, 2 * v) == error - 4 * (bb * u) + bb
  prove arc.error(2 * u, 2 * v + 1) == error + 4 * (aa * v) + aa
  prove arc.error(2 * u + 1, 2 * v) == error + 4 * (bb * u) + bb
}

// How the error term changes around the corner where a Pen keeps it.
proof fn error_steps(arc: Arc, u: Int, v: Int) {
  spec (aa, bb) = (arc.a * arc.a, arc.b * arc.b)
  spec (u_slope, v_slope) = (arc.u_slope(u), arc.v_slope(v))
  spec error = arc.error(2 * u + 1, 2 * v - 1)
  claim arc.u_slope(u + 1) == u_slope + 4 * bb, arc.v_slope(v - 1) == v_slope + 4 * aa
  claim arc.error(2 * u + 3, 2 * v - 1) == error + 2 * u_slope
  claim arc.error(2 * u + 1, 2 * v - 3) == error + 2 * v_slope
  claim arc.error(2 * u + 3, 2 * v - 3) == error + 2 * u_slope + 2 * v_slope
  claim arc.past(u + 1, v) == (error > max(bb - u_slope, v_slope - 3 * aa))
  claim arc.short(u, v - 1) == (error <= min(aa - v_slope, u_slope - 3 * bb))
  claim arc.past(u, v) == (error > max(u_slope - 3 * bb, 2 * u_slope - 8 * bb + v_slope - 3 * aa))
  claim arc.short(u, v) == (error <= min(v_slope - 3 * aa, u_slope - 3 * bb + 2 * v_slope - 8 * aa))
}

// A patch is clear of the path if its farthest corner is inside the curve, or its nearest is
// outside.
proof fn corner_rules_out(arc: Arc, u: Int, v: Int) {
  claim if u >= 0 and v >= 0 and arc.error(2 * u + 1, 2 * v + 1) <= 0 {
    every p in 0..=u, q in 0..=v { not arc.lights(p, q) }
  }

  claim if u > 0 and v > 0 and arc.error(2 * u - 1, 2 * v - 1) > 0 {
    every p: Int, q: Int {
      if p >= u and q >= v { not arc.lights(p, q) }
    }
  }

  error_grows(arc, 2 * u, 2 * v + 1, 2 * u + 1, 2 * v + 1)
  error_grows(arc, 2 * u + 1, 2 * v, 2 * u + 1, 2 * v + 1)
  error_grows(arc, 2 * u - 1, 2 * v - 1, 2 * u - 1, 2 * v)
  short_spreads(arc, u, v)
  if u > 0 and v > 0 { past_spreads(arc, u, v) }
}

proof fn arc_is_ellipse(arc: Arc, ellipse: Ellipse) {
  require arc.a == ellipse.x_radius, arc.b == ellipse.y_radius
  claim every x: Int, y: Int {
    ellipse.lights(x, y) == arc.lights(unsigned(x - ellipse.x), unsigned(y - ellipse.y))
  } by {
    arc_is_curve(arc, unsigned(x - ellipse.x), unsigned(y - ellipse.y))
  }
}

spec fn unsigned(n: Int) -> Int { max(n, -n) }

// The pixel that the loop moves to is on the path, and it skips none that is.
proof fn path_steps(arc: Arc, u: Int, v: Int) {
  require arc.lights(u, v)

  spec (next_u, next_v) = (arc.next(u, v).0, arc.next(u, v).1)
  claim if next_v >= 0 { arc.lights(next_u, next_v) }
  claim every p: Int, q: Int {
    if arc.lights(p, q) and p >= u and q <= v {
      (p == u and q == v) or (p >= next_u and q <= next_v)
    }
  }

  past_spreads(arc, u + 1, v)
  short_spreads(arc, u, v - 1)
  short_spreads(arc, u + 1, v)
  if v >= 1 {
    past_spreads(arc, u, v - 1)
    error_grows(arc, 2 * u, 2 * v - 1, 2 * u + 2, 2 * v - 1)
    error_grows(arc, 2 * u + 1, 2 * v - 2, 2 * u + 1, 2 * v)
    prove if not arc.past(u + 1, v) { arc.short(u, v - 1) }
  }
}
