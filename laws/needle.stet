// The package's main job: a needle moves, and only the patch around it is cleared and drawn again.
// These functions make the calls that README.md tells a caller to make.
part of proved

// Everything that stays still. The needle is drawn between the two layers.
pub data Scene { background: Color, below: Layer, above: Layer }

// The whole buffer ends up as a full redraw would leave it. So the same goes for the next move.
pub fn move_needle_both_ways(
  screen: Patch,
  edit full: [Color],
  edit patched: [Color],
  scene: Scene,
  needle: Layer,
  moved: Layer,
) {
  require full.size >= screen.buffer_size(), full == patched
  claim never panics
  claim never allocates
  claim patched == full
  claim every i in 0..patched.size {
    if screen.covers(i) {
      patched[i] == scene.color_at(moved, screen.x_at(i), screen.y_at(i))
    }
  }

  scene.repaint(screen, edit full, moved)

  scene.repaint(screen, edit patched, needle)
  changed = bounds_of(needle).union(bounds_of(moved))
  scene.repaint(screen.clip(changed), edit patched, moved)
}

// Clears a patch, and draws the whole scene into it.
fn Scene.repaint(self, patch: Patch, edit pixels: [Color], needle: Layer) {
  require pixels.size >= patch.buffer_size()
  claim every i in 0..pixels.size {
    pixels[i]
      == if patch.covers(i) {
        @color_at(needle, patch.x_at(i), patch.y_at(i))
      } else {
        (old pixels)[i]
      }
  }

  patch.fill(edit pixels, @background)
  draw_layer(patch, edit pixels, @below)
  draw_layer(patch, edit pixels, needle)
  draw_layer(patch, edit pixels, @above)
}

spec fn Scene.color_at(self, needle: Layer, x: Int, y: Int) -> Color {
  color_over(color_over(color_over(@background, @below, x, y), needle, x, y), @above, x, y)
}

fn bounds_of(layer: Layer) -> Rect {
  claim every under: Color, x: Int, y: Int {
    result.holds(x, y) or color_over(under, layer, x, y) == under
  }

  var bounds = Rect(0, 0, 0, 0)
  for (shape, _) in layer { bounds = bounds.union(shape.bounds()) }
  bounds
}
