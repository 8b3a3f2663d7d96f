// Laws that a caller relies on. They'd catch a fault in the rules for choosing pixels, which the
// drawing functions' own claims take as given. The package's users can't import this file.
import ./patchdraw {
  Color, DashedLine, Direction, Ellipse, Line, Patch, Rect, Ring, Sector, Triangle,
  a_hole_is_inside_its_ring, comes_before, crosses, excess, is_nearest, max_coordinate,
  max_dash_length, max_radius, max_stride,
}

// There's a file of laws for each subject.
part laws/shape, laws/redraw, laws/needle, laws/bounds, laws/limits
part laws/line, laws/dashed, laws/ellipse, laws/triangle, laws/pieces

// These are only steps in the laws' proofs.
part lemmas/laws/breaks, lemmas/laws/ties, lemmas/laws/dashed, lemmas/laws/triangle
part lemmas/laws/pieces
