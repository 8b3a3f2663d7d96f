// Why sectors that follow one another share no pixel, and miss none.
part of proved

proof fn length_is_ignored(p: Direction, q: Direction, x: Int, y: Int) {
  require point_the_same_way(p, q)
  claim comes_before(x, y, p.across, p.down) == comes_before(x, y, q.across, q.down)
}

// Where two sectors meet, the end of one cancels the start of the next. So how many of the first n
// have a pixel depends only on where they start and end, and on how often they get round.
proof fn sweeps_add_up(sectors: [Sector], n: Int, x: Int, y: Int) {
  require 1 <= n <= sectors.size, follow_one_another(sectors)
  decreases n

  spec (first, last) = (sectors[0], sectors[n - 1])
  spec (across, down) = (x - first.outer.x, y - first.outer.y)
  spec times = sectors[..n].count(sector => sector.wraps())
    + Int(comes_before(across, down, last.to.across, last.to.down))
    - Int(comes_before(across, down, first.from.across, first.from.down))
  claim last.outer == first.outer, last.hole == first.hole
  claim sectors[..n].count(sector => sector.lights(x, y))
    == if first.is_cut_from(x, y) { times } else { 0 }

  sweep_is_difference(last, across, down)
  if n == 1 { return }
  sweeps_add_up(sectors, n - 1, x, y)
  length_is_ignored(sectors[n - 2].to, last.from, across, down)
}

proof fn sweep_is_difference(sector: Sector, x: Int, y: Int) {
  spec (from, to) = (sector.from, sector.to)
  claim Int(sector.sweeps(x, y))
    == Int(sector.wraps())
      + Int(comes_before(x, y, to.across, to.down))
      - Int(comes_before(x, y, from.across, from.down))
}

// Any three vectors in a plane add up to nothing, when each is weighted by the turn between the
// other two. That's what keeps directions in order.
proof fn three_vectors_balance(p: Direction, q: Direction, x: Int, y: Int) {
  claim (p.across * q.down - p.down * q.across) * y
    == (x * q.down - y * q.across) * p.down + (p.across * y - p.down * x) * q.down
}
