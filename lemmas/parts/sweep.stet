// Why two cuts give a sweep's pixels in a row.
part of patchdraw

// Says whether a column splits a row as `cut` promises, as far out as any ellipse goes.
spec fn Direction.cuts_at(self, column: Int, row: Int) -> Bool {
  every x in -max_radius..=max_radius {
    comes_before(x, row, @across, @down) == if row < 0 { x < column } else { x >= column }
  }
}

proof fn cuts_give_sweep(sector: Sector, y: Int, from: Int, to: Int) {
  spec (centre, row) = (sector.outer.x, y - sector.outer.y)

  require sector.from.cuts_at(from - centre, row), sector.to.cuts_at(to - centre, row)

  claim every x: Int {
    if sector.outer.fills(x, y) {
      sector.sweeps(x - centre, row) == ((min(from, to) <= x < max(from, to)) != sector.wraps())
    }
  }
}
