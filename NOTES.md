# Notes

## Open questions
- SPEC.md speaks of "lines and upright ellipses". This is read as outlines, one pixel wide. There are no filled ellipses, thick strokes or arcs.
- An ellipse has a whole-pixel centre and whole-pixel radii, so its width and height are odd. Is one that's an even number of pixels across ever needed?
- Does the display ever run as JavaScript? This is read as no, since SPEC.md asks for low-level code. Such a build allocates as it draws, and is slow for huge ellipses. Avoiding that would take much smaller limits, or separate arithmetic for it.

## Rules that must always hold
1. A patch gets exactly the pixels that drawing the whole shape would have put there, so patches join without a seam. That goes for thin and flattened shapes too.
2. Nothing outside the patch is touched.
3. A shape has no gaps, and reaches its ends: a line's two endpoints, and an ellipse's four tips.
4. A number that's too large is refused. Nothing that's accepted overflows or crashes.
5. A small patch is quick to draw, however large the shape is.
6. Drawing never allocates, in native code or Wasm.

## Other rules
- A rectangle whose edges meet or cross is empty, and isn't an error. An empty frame needs no buffer.
- A rectangle for `clip` can have any edges.
- Only an ellipse's centre has to be in the coordinate range. Its outline may go beyond, where no frame can show it.
