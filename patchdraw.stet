// Draws lines, upright ellipses and solid shapes into any rectangular patch of a caller's pixel
// buffer, with exactly the pixels that a full redraw would put there. x grows to the right, and y
// grows down.

pub module

// Every index, sum and product has to be proved safe, so no shape that is accepted can overflow.
must not panic

part parts/rect, parts/patch, parts/fill, parts/view
part parts/line, parts/slope, parts/dashed
part parts/ellipse, parts/arc, parts/column, parts/entry, parts/quarter
part parts/span, parts/solid, parts/ring, parts/direction, parts/sector, parts/triangle

// These are only steps in the proofs of the parts above.
part lemmas/parts/layout, lemmas/parts/slope, lemmas/parts/dashed, lemmas/parts/triangle
part lemmas/parts/arc, lemmas/parts/quarter, lemmas/parts/solid, lemmas/parts/sweep

// A line's error term multiplies its width by its height. At this limit that's 4 * 10^18, which
// fits in an Int.
pub const max_coordinate = 1_000_000_000

// An ellipse's error term grows with the cube of its radius. At this limit it stays within about
// 10^18, so the drawing loop needs nothing wider than an Int.
pub const max_radius = 500_000

// The most pixels in one of a dashed line's dashes, or in one of its gaps.
pub const max_dash_length = 1_000_000

// The width of the widest frame.
pub const max_stride = 2 * max_coordinate + 1

pub type Coordinate = Int where -max_coordinate <= it <= max_coordinate
pub type Radius = Int where 0 <= it <= max_radius
pub type DashLength = Int where 1 <= it <= max_dash_length

// A pixel. It's only ever stored, so its channels can be in any order.
pub type Color = u32

// Each case has the number that was refused, except `no_direction`, which is for (0, 0).
pub type OutOfRange =
  | coordinate(Int)
  | radius(Int)
  | stride(Int)
  | hole_radius(Int)
  | no_direction
  | dash_length(Int)
  | gap_length(Int)

OutOfRange is Shown {
  fn text(self) -> Text {
    match self {
      :coordinate(n) => "the coordinate {n} is more than {max_coordinate} from 0"
      :radius(n) => "the radius {n} isn't between 0 and {max_radius}"
      :stride(n) => "the stride {n} isn't between the frame's width and {max_stride}"
      :hole_radius(n) => "the hole's radius {n} isn't between 0 and the outer radius"
      :no_direction => "the direction (0, 0) doesn't point anywhere"
      :dash_length(n) => "the dash's length {n} isn't between 1 and {max_dash_length}"
      :gap_length(n) => "the gap's length {n} isn't between 1 and {max_dash_length}"
    }
  }
}

spec fn is_coordinate(n: Int) -> Bool { -max_coordinate <= n <= max_coordinate }
spec fn is_radius(n: Int) -> Bool { 0 <= n <= max_radius }
spec fn is_dash_length(n: Int) -> Bool { 1 <= n <= max_dash_length }

fn coordinate(n: Int) -> Coordinate fails OutOfRange { Coordinate.of(n) else fail :coordinate(n) }

fn radius(n: Int) -> Radius fails OutOfRange { Radius.of(n) else fail :radius(n) }
