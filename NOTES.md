# Notes

## Open questions
- Should a dashed line paint its last pixel when that falls in a gap? The ticket's pattern alone would leave it out, but rule 3 says that a shape reaches its ends, and the ticket doesn't lift that. So it's painted: from (0, 0) to (9, 0), dashes of 3 and gaps of 2 give `###..###.#`, and not `###..###..`.

## Rules that must always hold
1. A patch gets exactly the pixels that drawing the whole shape would have put there, so patches join without a seam. That goes for thin, flattened and solid shapes too.
2. Nothing outside the patch is touched.
3. A shape reaches its ends: a plain or dashed line's two endpoints, an ellipse's four tips, and a triangle's three corners. It has no gaps, except those between a dashed line's dashes. Otherwise only a ring or a sector may be in pieces, or empty.
4. A number that's outside its range is refused, and so is the direction (0, 0). Nothing that's accepted overflows or crashes.
5. A small patch is quick to draw, however large the shape is. A solid shape may cost a fixed amount, plus a little for each pixel that's painted and each row that the patch shares with its bounds. A patch that's wholly inside a ring's hole costs only the fixed amount.
6. Drawing never allocates, in native code or Wasm, which is all that the display runs as. Nor does making a shape.
7. Pieces fit, with no pixel missed and none shared. A ring and its hole make exactly the solid ellipse. Sectors that follow one another once round make exactly the shape that they were cut from.
8. A dashed line paints no pixel that the plain line wouldn't.

## Other rules
- A rectangle whose edges meet or cross is empty, and isn't an error. An empty frame needs no buffer.
- A rectangle for `clip` can have any edges.
- Only the centre of an ellipse, a ring or a sector has to be in the coordinate range. Its pixels may go beyond, where no frame can show them.
- If a dash's length and a gap's are both out of range, the refusal names the dash's.
