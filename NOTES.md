# Notes

## Rules that must always hold
1. A patch gets exactly the pixels that drawing the whole shape would have put there, and nothing outside it is touched. So patches join without a seam. That goes for thin, flattened and solid shapes too.
2. A shape reaches its ends: a plain or dashed line's two endpoints, an ellipse's four tips, and a triangle's three corners. Apart from a dashed line's gaps, only a ring or a sector may have breaks, or be empty.
3. A dashed line paints no pixel that the plain line wouldn't.
4. Pieces fit, with no pixel missed and none shared. A ring and its hole make exactly the solid ellipse. Sectors that follow one another once round make exactly the shape that they were cut from.
5. A number that's outside its range is refused, and so is the direction (0, 0). Nothing that's accepted overflows or crashes.
6. A small patch is quick to draw, however large the shape is. A solid shape may cost a fixed amount, plus a little for each pixel that's painted and each row that the patch shares with its bounds. A patch that's wholly inside a ring's hole costs only the fixed amount.
7. Drawing never allocates, in native code or Wasm, which is all that the display runs as. Nor does making a shape.

## Other rules
- A rectangle whose edges meet or cross is empty, and isn't an error, whether it's a frame or is given to `clip`.
- Only the centre of an ellipse, a ring or a sector has to be in the coordinate range. Its pixels may go beyond, where no frame can show them.
- If a dash's length and a gap's are both out of range, the refusal names the dash's.
