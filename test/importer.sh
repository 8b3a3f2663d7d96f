#!/bin/sh
# Has another project prove, of every function that the package offers and for any arguments, that
# it ends, and doesn't panic or allocate. An importer's prover assumes less than this project's
# does, so `stet prove` here can't stand in for it.
set -eu

package=$PWD
folder=$(mktemp -d)
trap 'rm -rf "$folder"' EXIT

cd "$folder"
stet new display package empty
cd display
rm -f display.tests
stet add "$package" cab/patchdraw

cat > display.stet <<'END'
pub module

must not panic

import cab/patchdraw { Color, DashedLine, Ellipse, Line, OutOfRange, Patch, Rect, Ring, Sector, Triangle }

pub fn paint(edit pixels: [Color], frame: [Int; 4], stride: Int?, shape: [Int; 4]) fails OutOfRange {
  claim never allocates
  claim terminates

  screen = Patch.new(Rect.new(frame[0], frame[1], frame[2], frame[3]), stride)
  if pixels.size < screen.buffer_size() { return }
  screen.draw_line(edit pixels, Line.new(shape[0], shape[1], shape[2], shape[3]), 1)
  screen.draw_ellipse(edit pixels, Ellipse.new(shape[0], shape[1], shape[2], shape[3]), 1)
}

pub fn find(screen: Patch, dial: Ellipse, x: Int, y: Int) -> Int? {
  claim never allocates
  claim terminates

  shown = screen.area.intersection(dial.bounds())
  if shown.is_empty() or not shown.has(x, y) { none } else { screen.index_of(x, y) }
}

pub fn move_needle(screen: Patch, edit pixels: [Color], dial: Ellipse, needle: Line, moved: Line) {
  require pixels.size >= screen.buffer_size()
  claim never allocates
  claim terminates

  patch = screen.clip(needle.bounds().union(moved.bounds()))
  patch.fill(edit pixels, 0)
  patch.draw_solid_ellipse(edit pixels, dial, 2)
  patch.draw_ellipse(edit pixels, dial, 1)
  patch.draw_line(edit pixels, moved, 1)
}

pub fn paint_rim(screen: Patch, edit pixels: [Color], dial: Ellipse, hole: (Int, Int)) fails OutOfRange {
  require pixels.size >= screen.buffer_size()
  claim never allocates
  claim terminates

  rim = Ring.new(dial, hole.0, hole.1)
  screen.clip(rim.bounds()).draw_ring(edit pixels, rim, 1)
}

pub fn paint_zones(screen: Patch, edit pixels: [Color], rim: Ring, from: (Int, Int), to: (Int, Int)) fails OutOfRange {
  require pixels.size >= screen.buffer_size()
  claim never allocates
  claim terminates

  zone = Sector.of_ring(rim, from, to)
  screen.clip(zone.bounds()).draw_sector(edit pixels, zone, 1)
  screen.draw_sector(edit pixels, Sector.of_ellipse(rim.hole, from, to), 2)
}

pub fn paint_needle(screen: Patch, edit pixels: [Color], n: [Int; 6]) fails OutOfRange {
  require pixels.size >= screen.buffer_size()
  claim never allocates
  claim terminates

  needle = Triangle.new(n[0], n[1], n[2], n[3], n[4], n[5])
  screen.clip(needle.bounds()).draw_triangle(edit pixels, needle, 1)
}

pub fn paint_marker(screen: Patch, edit pixels: [Color], line: Line, dash: Int, gap: Int) fails OutOfRange {
  require pixels.size >= screen.buffer_size()
  claim never allocates
  claim terminates

  marker = DashedLine.new(line, dash, gap)
  screen.clip(marker.bounds()).draw_dashed_line(edit pixels, marker, 1)
}
END

# A function that's added to the package has to be called above. This only goes by its name.
sed -nE 's/^pub (inline |simd )?fn ([A-Za-z_.]+).*/\2/p' "$package"/patchdraw.stet "$package"/parts/* |
  while read -r name; do
    case $name in *.new) call=$name ;; *) call=${name#*.} ;; esac
    grep -qF "$call(" display.stet || { echo "test/importer.sh doesn't call $name" >&2; exit 1; }
  done

stet release
