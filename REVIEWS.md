# Reviews

## 2027-01-07, of 4df8a5e
**No bug found.**

### What I tried
- About 535,000 random draws from an importing project, each compared with a model written from README.md's rules, in exact arithmetic. They covered `fill` and every shape, from single pixels to the largest, thin and flattened shapes, ties, sector edges through a pixel, frames at the ends of the plane, empty frames, padded rows, spare items and clips with extreme or crossed edges. All matched in native code, as did 5,000 more in Wasm and in JavaScript.
- Numbers at and past the limits, out to the ends of Int, and a buffer that's one item short for each kind of draw. Each was accepted, refused or panicked as README.md says.
- A million redraws of a 16 by 16 tile on small and largest dashed lines, outlines and solid shapes. Each took under 0.7 s, and size made little difference. Dashed lines, outlines and a ring's hole were also quick in a patch of 100,000 rows.
- README.md's example, and the demo, whose marker reaches the tick at 240. If the demo can't save its picture, it says so and exits with 1.

### For the owner to decide
Both are deliberate, and README.md gives them.
1. **A dashed line's last pixel is painted even in a gap** (the open question in NOTES.md). The ticket says that a dash of 3 has three pixels and that what's underneath shows through a gap. With dashes of 3 and gaps of 2, (0, 0) to (8, 0) gives `###..####`, whose last dash has four, and (0, 0) to (3, 0) gives `####`, which looks like a plain line. The ticket's pattern alone gives `###..###.` and `###.`, but then the line wouldn't reach its end, as rule 3 in NOTES.md asks.
2. **A sector can't be a whole turn.** From (1, 0) to (1, 0) it paints nothing, as the ticket for solid shapes asked. So a zone that grows round a full-circle dial vanishes just as it gets to 100%, unless the caller draws the ring or the solid ellipse then.

## 2027-01-07, of d1eee7f
**No bug found.** The code is the same as in the review above, so I looked where that one didn't.

### What I tried
The first four used a release build of an importing project, called from C, and a new model written from README.md's rules. Every draw matched.
- Every rectangular patch of small lines, dashed lines, outlines, solid ellipses, rings, sectors and triangles, which came to 47 million draws.
- 5,000 ellipses that were built so that the float's first guess rounds the wrong way, with a patch's corner on each pixel near that place. Random shapes almost never get there.
- Large buffers: screens up to about 3840 by 2160, rows of up to a million pixels, and columns of up to 40,000. Also `fill` at every size up to 300 by 70, and strides up to 2,000,000,001, whose indexes don't fit in 32 bits.
- Buffers that began or ended at an unreadable page, and four threads drawing neighbouring strips of one buffer at once. No draw called malloc, and a sample ran clean under valgrind.
- Wasm and JavaScript gave the same checksums as native code, on the largest shapes and strides. A million tiles on the largest ellipse took 0.15 s and 11 s, which is about what README.md says. The slowest shape, a sector, took 0.75 s and 36 s.
- The benchmarks from before dashed lines were added, against today's. The checksums are the same, and so are the times, within this machine's noise.
- An importer can't get round a refusal by changing a shape's or a patch's fields.
- The demo matched a full redraw after each of its 1,800 moves, and after 1,800 jumps to readings on and off the scale. Its picture is a valid BMP, and looks right.

### For the owner to decide
The two points above are still open. This one is deliberate too: the ticket for solid shapes allowed it, and README.md says that a thin ring may be in pieces.
1. **A thin rim on a flat oval dial has breaks in it.** With radii up to 200, a ring that's one pixel thick is always closed on a circle, or on an oval up to twice as wide as it's tall. A flatter one may not be, such as `Ring(Ellipse(0, 0, 160, 60), 159, 59)`. Two pixels aren't enough for a very flat one, such as radii of 55 and 4. A caller who wants a closed rim of one pixel has to use `draw_ellipse`. This is `Ring(Ellipse(0, 0, 9, 3), 8, 2)`, which has four breaks:

       .....#########.....
       ..##...........##..
       .#...............#.
       #.................#
       .#...............#.
       ..##...........##..
       .....#########.....
