#!/bin/sh
# Adds the package to another project that says `must not panic`, and releases that. An importer's
# prover assumes less than this project's does, so `stet prove` here can't stand in for it.
set -eu

package=$PWD
folder=$(mktemp -d)
trap 'rm -rf "$folder"' EXIT

cd "$folder"
stet new display package empty
cd display
rm -f display.tests
stet add "$package" cab/patchdraw

cat > display.stet <<'END'
pub module

must not panic

import cab/patchdraw { Color, Ellipse, Line, Patch }

pub fn move_needle(screen: Patch, edit pixels: [Color], dial: Ellipse, needle: Line, moved: Line) {
  require pixels.size >= screen.buffer_size()

  patch = screen.clip(needle.bounds().union(moved.bounds()))
  patch.fill(edit pixels, 0)
  patch.draw_ellipse(edit pixels, dial, 1)
  patch.draw_line(edit pixels, moved, 1)
}
END

stet release
