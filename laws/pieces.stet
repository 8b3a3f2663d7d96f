// Pieces fit, with no pixel missed and none shared.
part of proved

pub proof fn a_ring_and_its_hole_make_the_solid_ellipse(ring: Ring, x: Int, y: Int) {
  claim Int(ring.lights(x, y)) + Int(ring.hole.fills(x, y)) == Int(ring.outer.fills(x, y))

  a_hole_is_inside_its_ring(ring, x, y)
}

// Each pixel of the shape is in exactly one of the sectors, and no other pixel is in any. They go
// once round if just one of them gets round to (1, 0).
pub proof fn sectors_once_round_make_their_shape(sectors: [Sector], x: Int, y: Int) {
  require sectors.size >= 1, follow_one_another(sectors)
  require follows(sectors[sectors.size - 1], sectors[0])
  require sectors.count(sector => sector.wraps()) == 1
  claim sectors.count(sector => sector.lights(x, y)) == Int(sectors[0].is_cut_from(x, y))

  sweeps_add_up(sectors, sectors.size, x, y)
  length_is_ignored(
    sectors[sectors.size - 1].to,
    sectors[0].from,
    x - sectors[0].outer.x,
    y - sectors[0].outer.y,
  )
}

pub spec fn follow_one_another(sectors: [Sector]) -> Bool {
  every i in 1..sectors.size { follows(sectors[i - 1], sectors[i]) }
}

// Says whether two sectors are cut from one shape, and the second starts where the first ends.
pub spec fn follows(first: Sector, second: Sector) -> Bool {
  first.outer == second.outer
    and first.hole == second.hole
    and point_the_same_way(first.to, second.from)
}

pub spec fn point_the_same_way(p: Direction, q: Direction) -> Bool {
  opaque
  p.across * q.down == p.down * q.across and p.across * q.across + p.down * q.down > 0
}

// Pieces would fit as well if they went anticlockwise, or had the wrong end. This says which pixels
// a sweep has by which side of each direction they're on, with no turn that starts at (1, 0).
pub proof fn a_sector_sweeps_clockwise(sector: Sector, x: Int, y: Int) {
  spec (from, to) = (sector.from, sector.to)

  // Each is positive if its second vector is less than half a turn clockwise from its first.
  spec opening = from.across * to.down - from.down * to.across
  spec after_from = from.across * y - from.down * x
  spec before_to = x * to.down - y * to.across
  claim if opening > 0 and (x != 0 or y != 0) {
    sector.sweeps(x, y) == (after_from >= 0 and before_to > 0)
  }

  claim if opening < 0 and (x != 0 or y != 0) {
    sector.sweeps(x, y) == (after_from >= 0 or before_to > 0)
  }

  claim if opening == 0 and not point_the_same_way(from, to) and (x != 0 or y != 0) {
    sector.sweeps(x, y)
      == (after_from > 0 or (after_from == 0 and from.across * x + from.down * y > 0))
  }

  claim sector.sweeps(0, 0) == sector.sweeps(1, 0)

  three_vectors_balance(from, to, x, y)
}

pub proof fn a_sector_with_no_sweep_is_empty(sector: Sector, x: Int, y: Int) {
  require point_the_same_way(sector.from, sector.to)
  claim not sector.lights(x, y)

  length_is_ignored(sector.from, sector.to, x - sector.outer.x, y - sector.outer.y)
}
