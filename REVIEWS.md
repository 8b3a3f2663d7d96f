# Reviews

## 2027-01-07, of 4df8a5e
**No bug found.**

### What I tried
- About 535,000 random draws from an importing project, each compared with a model written from README.md's rules, in exact arithmetic. They covered `fill` and every shape, from single pixels to the largest, thin and flattened shapes, ties, sector edges through a pixel, frames at the ends of the plane, empty frames, padded rows, spare items and clips with extreme or crossed edges. All matched in native code, as did 5,000 more in Wasm and in JavaScript.
- Numbers at and past the limits, out to the ends of Int, and a buffer that's one item short for each kind of draw. Each was accepted, refused or panicked as README.md says.
- A million redraws of a 16 by 16 tile on small and largest dashed lines, outlines and solid shapes. Each took under 0.7 s, and size made little difference. Dashed lines, outlines and a ring's hole were also quick in a patch of 100,000 rows.
- README.md's example, and the demo, whose marker reaches the tick at 240. If the demo can't save its picture, it says so and exits with 1.

### For the owner to decide
Both are deliberate, and README.md gives them.
1. **A dashed line's last pixel is painted even in a gap** (the open question in NOTES.md). The ticket says that a dash of 3 has three pixels and that what's underneath shows through a gap. With dashes of 3 and gaps of 2, (0, 0) to (8, 0) gives `###..####`, whose last dash has four, and (0, 0) to (3, 0) gives `####`, which looks like a plain line. The ticket's pattern alone gives `###..###.` and `###.`, but then the line wouldn't reach its end, as rule 3 in NOTES.md asks.
2. **A sector can't be a whole turn.** From (1, 0) to (1, 0) it paints nothing, as the ticket for solid shapes asked. So a zone that grows round a full-circle dial vanishes just as it gets to 100%, unless the caller draws the ring or the solid ellipse then.
