# patchdraw
patchdraw draws the gauges of a simulated steam locomotive, or any other picture in which only a little changes at a time. When a needle twitches, your program repaints just the small rectangle around it, which is called a patch, and leaves the rest of the screen alone.

A patch gets exactly the pixels that a full redraw would put there, so it joins its surroundings without a seam. It's quick to draw however large the shapes are, since the package works out where each shape enters the patch and starts from there. You own the pixel buffer, and the package only writes to it.

It draws plain and dashed lines, the outlines of upright ellipses, solid ellipses, rings, sectors and triangles.

## Moving a needle
Draw the whole scene once. Then, each time that the needle moves:
1. Take the rectangle that covers the needle's old and new bounds, and clip the screen to it.
2. Clear that patch.
3. Draw the whole scene into the patch, with the needle in its new place.

To try it, start in the folder that holds this package's folder, which is called patchdraw here. Make a program, and add the package to it:

```sh
stet new display tool empty
cd display
stet add ../patchdraw cab/patchdraw
```

Replace src/main.stet with this:

```stet
import cab/patchdraw { Color, Ellipse, Line, Patch, Rect }

const black: Color = 0xff00_0000
const white: Color = 0xffff_ffff

// Clears a patch, and draws the whole gauge into it.
fn repaint(patch: Patch, edit pixels: [Color], dial: Ellipse, needle: Line) {
  patch.fill(edit pixels, black)
  patch.draw_ellipse(edit pixels, dial, white)
  patch.draw_line(edit pixels, needle, white)
}

fn main() {
  screen = Patch(Rect(0, 0, 23, 11))  // left, top, right, bottom
  var pixels = List.filled(screen.buffer_size(), black)
  dial = Ellipse(11, 5, 11, 5)  // x, y, x_radius, y_radius
  needle = Line(11, 5, 4, 3)  // x0, y0, x1, y1
  repaint(screen, edit pixels, dial, needle)

  // The needle swings to the right, and only the patch that changed is drawn again.
  moved = Line(11, 5, 17, 3)
  changed = needle.bounds().union(moved.bounds())
  repaint(screen.clip(changed), edit pixels, dial, moved)

  for row in pixels.chunks(screen.stride) {
    Console.print(row.map(pixel => if pixel == white { "#" } else { "." }).join(""))
  }
}
```

Then run it:

```sh
stet run
```

It prints the dial with the needle in its new place, and no trace of the old one:

```text
.......#########.......
....###.........###....
..##...............##..
.#..............##...#.
#............###......#
#..........##.........#
#.....................#
.#...................#.
..##...............##..
....###.........###....
.......#########.......
```

For a larger example, the demo animates a locomotive's three gauges in the same way, and saves the last frame as cab.bmp. Run this in the package's own folder:

    stet build demo/main.stet -o tmp/cab && tmp/cab

## The shapes
Every shape has `bounds()`, and is drawn by a call such as `patch.draw_ring(edit pixels, ring, color)`.

| To make it | To draw it |
|-|-|
| `Line(x0, y0, x1, y1)` | `draw_line` |
| `DashedLine(line, dash, gap)` | `draw_dashed_line` |
| `Ellipse(x, y, x_radius, y_radius)` | `draw_ellipse` for its outline, or `draw_solid_ellipse` |
| `Ring(ellipse, hole_x_radius, hole_y_radius)`, whose `outer` and `hole` are ellipses | `draw_ring` |
| `Sector.of_ellipse(ellipse, from, to)` or `Sector.of_ring(ring, from, to)`, where a direction is `(across, down)` | `draw_sector` |
| `Triangle(x0, y0, x1, y1, x2, y2)` | `draw_triangle` |

## Buffers and limits
- A pixel is a u32, with its channels in any order, and drawing overwrites it. Rows run from the top down. A `Rect` leaves out its right and bottom edges.
- `Patch(frame)` says which pixels your buffer holds: the screen, or a tile from anywhere in the plane. If its rows are padded, write `Patch(frame, stride: n)`, with n in pixels. `clip` narrows a patch to any rectangle, whose edges can be any Ints.
- Coordinates run from -1,000,000,000 to 1,000,000,000, radii from 0 to 500,000, and a stride from the frame's width to 2,000,000,001. A frame's right and bottom edges may be one past the largest coordinate, so that it can hold that pixel. Each radius of a ring's hole runs from 0 to the matching outer radius, and a direction is two coordinates that aren't both 0. A dash and a gap each run from 1 to 1,000,000. Making a shape or a `Patch` fails with `OutOfRange` for anything else.
- A buffer that's shorter than `buffer_size()` is a bug in the caller, and panics before anything is drawn. That's checked on every call. So is the pixel that you give `index_of(x, y)`, which has to be in the frame.

## Which pixels
- **A line** includes both ends. It has the nearest pixel in each column, or in each row if it's taller than it's wide. A tie goes down or to the right, so it doesn't matter which end comes first.
- **A dashed line** goes along a line's pixels from its first end, painting `dash` of them and then leaving `gap` of them as they were, however it slants. Its last pixel is painted even if it falls in a gap, which can make the last dash one pixel too long. With dashes of 3 and gaps of 2, ten pixels are `###..###.#`, and four are `####`. Its bounds are the plain line's.
- **An ellipse** is an outline. It has the nearest pixel wherever the true curve crosses the middle of a column or a row, so a thin one reaches its tips. Whole radii never give a tie. If a radius is 0, it's a line or a single pixel.
- **A solid ellipse** has, in each row, every pixel from the leftmost to the rightmost of the outline.
- **A ring** is a solid ellipse without the pixels of a second one, its hole. The smallest hole removes one pixel, and the largest leaves nothing. A thin ring on a flat oval may have breaks, so for a closed rim of one pixel, draw the outline with `draw_ellipse`.
- **A sector** is the part of a solid ellipse or a ring that's swept clockwise, as seen on the screen, from one direction to another. It includes the first and leaves out the second. If they point the same way it's empty, so for a whole turn, draw the ring or the solid ellipse. The centre pixel counts as lying in the direction (1, 0). A direction's length doesn't matter, and it isn't stretched to suit an oval. A thin sector may have breaks, or be empty.
- **A triangle** has, in each row, every pixel from the leftmost to the rightmost of the three lines between its corners. They can come in any order, coincide or be in line.

The bounds of a ring or a sector are always its outer ellipse's.

Other libraries break ties and round thin ellipses in other ways, so their pixels can differ.

## What's proved
Stet's prover shows that these hold for every shape and patch that's accepted. The claims are on the functions in parts/, and in laws/, which has a file for each subject. `stet prove` checks them.
- A draw paints exactly those of the whole shape's pixels that are in the patch, and leaves the rest of the buffer as it was, padding included. So a patch matches a full redraw, with any number of shapes of any kind. `fill` paints exactly the patch.
- When a needle moves, you can clear just the union of its old and new bounds and draw the scene into that, as in the example. The whole buffer ends up as a full redraw would leave it. The needle can be any number of shapes of any kind, with any number under it and over it. Your program has to start from a full redraw, clear to the same color, and draw every shape in the same order each time, as laws/needle.stet does.
- A plain line has both of its ends, and is the same from either. It has no breaks: each of its pixels is joined to both ends by pixels that touch at a side or a corner.
- A dashed line has both of its ends, the plain line's bounds, and no pixel that the plain line lacks. Its lengths are counted in the line's own pixels, at any slant.
- An ellipse has its four tips, and no breaks: each of its pixels is joined to the tips of its quarter by pixels that touch. Paint can't leak out, since every path along rows and columns from the centre to beyond its bounds meets the outline. Whole radii never give a tie.
- A solid ellipse has all of its outline. A triangle has every line between two of its corners, so it reaches its tip without a break, and it's the same in any order of its corners.
- A sector sweeps clockwise, with its first direction and without its second, whether that's no turn at all, less than half a turn, exactly half or more.
- Pieces fit, with no pixel missed and none shared. A ring and its hole make exactly the solid ellipse. Two or more sectors that follow one another once round make exactly the shape that they were cut from.
- `bounds()` is the smallest rectangle that holds every pixel of a plain or dashed line, an ellipse, a solid ellipse or a triangle. For a ring or a sector, it holds every pixel and is no larger than the outer ellipse's. `a.union(b)` is the smallest rectangle that holds both a and b. `buffer_size()` ends at the frame's last pixel, and is 0 for an empty frame.
- No pixel depends on how a float rounds. Floats only make a first guess, which whole numbers confirm or correct.
- Numbers are refused exactly when they're outside the limits above, and the `OutOfRange` names a number that's at fault, or the direction (0, 0).
- No number that's accepted causes an overflow or a panic. So a program that says `must not panic` can use the package, if it shows that its buffer is long enough and that any pixel it gives `index_of` is in the frame.
- Drawing always ends. It never allocates, and nor does making a shape or a patch, except in a JavaScript build (see Speed).
- Each step along a plain line, a single dash or an outline paints a new pixel of the patch.

## What's only tested, or checked at run time
`stet test --scripts` runs the tests.
- **Speed is only tested.** No proof limits the work of finding where a shape enters the patch, of going from one dash to the next, or of drawing a solid shape. tests/work.tests counts a draw's work, and allows a fixed amount plus a little for each pixel that's painted, with nothing for a dashed line's gaps. A solid shape also gets a little for each row that the patch shares with its bounds, unless the patch is wholly in a ring's hole. It tries round, thin and flattened shapes up to the largest, in tiles and in large patches that they miss, and large shapes that are drawn whole. test/million.stet times such draws in built code, against looser limits.
- **The buffer's size and `index_of`'s pixel are checked on every call,** and the proofs are about calls that pass. Tests show that a short buffer panics at the call, whether the shape hits the patch or misses it.
- **The demo is only tested,** including its own code for keeping and repainting a scene. So are the example above and the wording of an `OutOfRange`.

The tests also compare patches with plain versions that draw the whole shape, on a real gauge and up to the largest sizes.

## Speed
These times are for one core of a 2.5 GHz Intel Xeon. bench/cab.stet draws a 1920 by 1080 display of twelve gauges, with 256 shapes in each.

| Job | Time for one |
|-|-|
| Clear a patch of 8 to 128 pixels a side, and draw all of a gauge into it | 4.7 µs |
| Clear and redraw the whole screen | 0.72 ms |
| Clear a tile of 16 to 64 pixels a side, and draw a shape of any size across it | 0.23 µs |

A plain line or an outline that's nowhere near the patch costs a few comparisons and no call, so there's no need to test its bounds first. The package uses no memory but its stack, so that program's 8.4 MB is nearly all the screen's buffer.

test/million.stet times a million redraws of a 16 by 16 tile that a shape passes through, including clearing it.

| Shape | Small (100) | Largest |
|-|-|-|
| Line | 0.06 s | 0.06 s |
| Dashed line, with lengths of 1 to 4 | 0.15 s | 0.13 s |
| Ellipse | 0.13 s | 0.12 s |
| Solid ellipse | 0.5 s | 0.6 s |
| Ring, 8 pixels thick | 0.8 s | 0.9 s |
| Sector of that ring, at a corner | 1.2 s | 1.1 s |
| Triangle | 0.6 s | 0.7 s |

It also times thin and flattened ellipses, which are as quick at the largest size as at a small one, and shapes that just miss a 4096 by 4096 patch, which take less time than any of those tiles. A million draws of a ring or a sector whose hole holds that whole patch take 0.03 s.

For a web page or node, build to Wasm. JavaScript gives the same pixels, but its wide integers are on the heap. A million redraws of a tile on the largest ellipse took 15 s as JavaScript, and 0.15 s as Wasm.

bench/odd.stet times tiny and unusual draws. To run a benchmark:

    stet build bench/cab.stet -o tmp/bench && tmp/bench
