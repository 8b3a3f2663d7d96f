part of patchdraw

// How a buffer is laid out, and which part of it may be drawn on. It doesn't hold the pixels, and
// is cheap to make and to copy.
pub type Patch {
  // The pixels that may be drawn on. They're all in the frame.
  pub readonly area: Rect,

  // The pixels that the buffer holds, row by row from the top left.
  pub readonly frame: Rect,

  // How many items of the buffer there are from one row's start to the next's.
  pub readonly stride: Int,
}
  // A build drops overflow guards on the strength of a `where`, but not of a claim.
  where -max_coordinate <= frame.left <= area.left <= area.right <= frame.right,
    -max_coordinate <= frame.top <= area.top <= area.bottom <= frame.bottom,
    frame.right <= max_coordinate + 1,
    frame.bottom <= max_coordinate + 1,
    1 <= stride <= max_stride,
    frame.right - frame.left <= stride

// Returns the patch that covers a whole buffer. The frame says which pixels the buffer holds, so it
// can be the screen or a tile from anywhere in the plane. Give a stride if the rows are padded.
pub fn Patch.new(frame: Rect, stride: Int? = none) -> Patch fails OutOfRange {
  spec columns = max(frame.right - frame.left, 0)
  spec asked = if stride is some(n) { n } else { columns }
  claim succeeds == (is_frame(frame) and columns <= asked <= max_stride)
  claim if succeeds and frame.is_empty() { result.frame.is_empty() }
  claim if succeeds and not frame.is_empty() {
    result.frame == frame and result.area == frame and result.stride == asked
  }

  claim if fails {
    (fails :coordinate(n) and is_bad_edge(frame, n))
      or (fails :stride(n) and n == asked and not (columns <= n <= max_stride))
  }

  claim never allocates

  left = coordinate(frame.left)
  top = coordinate(frame.top)
  right = far_edge(frame.right)
  bottom = far_edge(frame.bottom)
  area = Rect(left, top, max(left, right), max(top, bottom))

  width = area.right - left
  row_size = stride else width
  if not (width <= row_size <= max_stride) { fail :stride(row_size) }

  // Only a frame with no pixels can ask for a stride of 0.
  Patch { area, frame: area, stride: max(row_size, 1) }
}

spec fn is_frame(rect: Rect) -> Bool {
  is_coordinate(rect.left)
    and is_coordinate(rect.top)
    and is_far_edge(rect.right)
    and is_far_edge(rect.bottom)
}

spec fn is_far_edge(n: Int) -> Bool { -max_coordinate <= n <= max_coordinate + 1 }

spec fn is_bad_edge(rect: Rect, n: Int) -> Bool {
  ((n == rect.left or n == rect.top) and not is_coordinate(n))
    or ((n == rect.right or n == rect.bottom) and not is_far_edge(n))
}

// A right or bottom edge is one past its last pixel, so it may be one past the last coordinate.
fn far_edge(n: Int) -> Int fails OutOfRange {
  if n == max_coordinate + 1 { n } else { coordinate(n) }
}

// Returns the part of this patch that's inside `rect`, which may be nothing.
pub fn Patch.clip(self, rect: Rect) -> Patch {
  claim every x: Int, y: Int {
    result.area.has(x, y) == (@area.has(x, y) and rect.has(x, y))
  }

  claim result.frame == @frame, result.stride == @stride

  shared = @area.intersection(rect)
  nothing = Rect(@area.left, @area.top, @area.left, @area.top)
  Patch { ..self, area: if shared.is_empty() { nothing } else { shared } }
}

// Returns the least size of a buffer for this frame. Its last row needs no padding.
pub inline fn Patch.buffer_size(self) -> Int {
  claim result == @end_index()

  (width, height) = (@frame.right - @frame.left, @frame.bottom - @frame.top)
  if min(width, height) == 0 { 0 } else { (height - 1) * @stride + width }
}

// Returns where a pixel of the frame is in the buffer.
pub fn Patch.index_of(self, x: Int, y: Int) -> Int {
  require @frame.has(x, y)
  claim result == @index_for(x, y)

  (y - @frame.top) * @stride + (x - @frame.left)
}

pub spec fn Patch.index_for(self, x: Int, y: Int) -> Int {
  (y - @frame.top) * @stride + (x - @frame.left)
}

// The index that's just past the frame's last pixel. A `proved require` has to use this and not
// `buffer_size`, since an importer's `must not panic` can't rely on one that calls ordinary code.
pub spec fn Patch.end_index(self) -> Int {
  if @frame.has_pixels() { @index_for(@frame.right - 1, @frame.bottom - 1) + 1 } else { 0 }
}

// The pixel that an item of the buffer stands for. Padding is to the right of the frame, and any
// spare items at the end are to the right of it or below it.
pub spec fn Patch.x_at(self, index: Int) -> Int {
  opaque
  @frame.left + index % @stride
}

pub spec fn Patch.y_at(self, index: Int) -> Int {
  opaque
  @frame.top + index / @stride
}

pub spec fn Patch.covers(self, index: Int) -> Bool { @area.holds(@x_at(index), @y_at(index)) }

// Says whether the items that pass a test of their index have the color, and all the others are as
// they were.
pub spec fn is_painted(
  pixels: [Color],
  before: [Color],
  color: Color,
  test: fn(Int) -> Bool,
) -> Bool {
  pixels.size == before.size and every i in 0..pixels.size {
    pixels[i] == if test(i) { color } else { before[i] }
  }
}
