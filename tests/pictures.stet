// Buffers to try drawing on, and a way to show a buffer as text.
import patchdraw { Color, Patch }

pub const paper: Color = 0xff20_2020
pub const ink: Color = 0xffe0_c080

pub fn blank(patch: Patch) -> List<Color> { List.filled(patch.buffer_size(), paper) }

// Returns a line of text for each `stride` items, with # for ink and . for paper.
pub fn picture(pixels: [Color], stride: Int) -> Text {
  var text = ""
  for at, pixel in pixels {
    if at > 0 and at % stride == 0 { text.add("\n") }
    text.add(if pixel == ink { "#" } else if pixel == paper { "." } else { "?" })
  }

  text
}
