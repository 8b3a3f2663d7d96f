part of patchdraw

// The pixels with left <= x < right and top <= y < bottom. The edges can be any Ints, and if they
// meet or cross, the rectangle is empty.
pub data Rect { left: Int, top: Int, right: Int, bottom: Int }

pub fn Rect.new(left: Int, top: Int, right: Int, bottom: Int) -> Rect {
  Rect { left, top, right, bottom }
}

pub fn Rect.has(self, x: Int, y: Int) -> Bool { @left <= x < @right and @top <= y < @bottom }

// The same for claims, whose numbers may not fit in an Int.
pub spec fn Rect.holds(self, x: Int, y: Int) -> Bool { @left <= x < @right and @top <= y < @bottom }

pub fn Rect.is_empty(self) -> Bool {
  claim result == not @has_pixels()

  @right <= @left or @bottom <= @top
}

pub spec fn Rect.has_pixels(self) -> Bool { @holds(@left, @top) }

inline fn Rect.contains(self, other: Rect) -> Bool {
  @left <= other.left and other.right <= @right and @top <= other.top and other.bottom <= @bottom
}

pub fn Rect.intersection(self, other: Rect) -> Rect {
  claim every x: Int, y: Int { result.has(x, y) == (@has(x, y) and other.has(x, y)) }

  Rect {
    left: max(@left, other.left),
    top: max(@top, other.top),
    right: min(@right, other.right),
    bottom: min(@bottom, other.bottom),
  }
}

// Returns the smallest rectangle that covers both, such as a needle's old and new bounds.
pub fn Rect.union(self, other: Rect) -> Rect {
  claim every x: Int, y: Int {
    if @has(x, y) or other.has(x, y) { result.has(x, y) }
  }

  if @is_empty() { return other }
  if other.is_empty() { return self }
  Rect {
    left: min(@left, other.left),
    top: min(@top, other.top),
    right: max(@right, other.right),
    bottom: max(@bottom, other.bottom),
  }
}
