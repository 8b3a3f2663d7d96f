// The limits on numbers and buffers are the ones that README.md gives.
part of proved

// The claims on `new` use the package's constants, so they'd still hold if one of those slipped.
pub proof fn the_limits_are_as_documented() {
  claim max_coordinate == 1_000_000_000, max_radius == 500_000, max_stride == 2_000_000_001
  claim max_dash_length == 1_000_000
}

// So a buffer is only too short if it lacks one of the frame's pixels.
pub proof fn a_buffer_ends_with_the_last_pixel(patch: Patch) {
  spec last = patch.index_for(patch.frame.right - 1, patch.frame.bottom - 1)
  claim patch.buffer_size() == if patch.frame.is_empty() { 0 } else { last + 1 }
}
