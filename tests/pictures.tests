// Buffers and rectangles to try drawing on, and a way to show a buffer as text.
import patchdraw { Color, Patch, Rect, max_coordinate }

pub const paper: Color = 0xff20_2020
pub const ink: Color = 0xffe0_c080

pub fn blank(patch: Patch) -> List<Color> { List.filled(patch.buffer_size(), paper) }

// Returns a line of text for each `stride` items, with # for ink and . for paper.
pub fn picture(pixels: [Color], stride: Int) -> Text {
  var text = ""
  for at, pixel in pixels {
    if at > 0 and at % stride == 0 { text.add("\n") }
    text.add(if pixel == ink { "#" } else if pixel == paper { "." } else { "?" })
  }

  text
}

// Returns a small frame around a pixel, without the part that's out of range.
pub fn frame_around(x: Int, y: Int) -> Rect {
  plane = Rect(-max_coordinate, -max_coordinate, max_coordinate + 1, max_coordinate + 1)
  Rect(x - 6, y - 6, x + 7, y + 7).intersection(plane)
}

// A rectangle near (0, 0), which may be empty.
pub data SmallRect { left: Small, top: Small, width: Extent, height: Extent }
pub type Small = Int where -40 <= it <= 40
pub type Extent = Int where 0 <= it <= 50

pub fn SmallRect.rect(self) -> Rect { Rect(@left, @top, @left + @width, @top + @height) }
