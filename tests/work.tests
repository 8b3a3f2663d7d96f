// A draw's work has to follow the pixels that it paints, and not the size of the shape or the
// patch. A solid shape may also spend a little on each row that the patch shares with its bounds. A
// test counts CPU time in units of work, at one for each nanosecond, so these limits give the same
// verdict on any machine. test/million.stet times the built code by the clock.
import patchdraw {
  DashedLine, Ellipse, Line, Patch, Rect, Ring, Sector, Triangle, max_coordinate, max_dash_length,
  max_radius,
}
import random
import sim
import tasks
import ./jobs { Job }
import ./pictures { blank, ink }
import ./places { NearTie, frame_around, frames_on, near_ties, point_along }
import ./plain { nearest_height }

// Every plain line and outline here takes less than half of these. A step along a shape is about 8
// units. A solid shape takes about 10 for a pixel, and up to 30 for a row.
const work_to_start = 500
const work_per_pixel = 50

fn painted(patch: Patch, job: Job) -> Int { job.drawn(patch).count(pixel => pixel == ink) }

// Says whether a draw takes no more work than one that paints this many pixels is allowed.
fn is_quick(patch: Patch, job: Job, pixel_count: Int) -> Bool {
  allowance = work_to_start + work_per_pixel * pixel_count

  // Making the buffer counts too, at half a unit an item, so it's spread over enough draws to be a
  // small part of the limit.
  draws = 10 + 5 * patch.buffer_size() / allowance
  tasks.isolated(limits: tasks.Limits { cpu: :total(1us * (draws * allowance / 1000)) }, () => {
    var pixels = blank(patch)
    for _ in 0..draws { job.paint(patch, edit pixels) }
    true
  }) catch tasks.StopReport(_) {
    false
  }
}

test "a draw that does more work than it's allowed is noticed" {
  patch = Patch(Rect(0, 0, 100, 100))
  job = each(Job.fill, Job.line(Line(0, 0, 99, 99)), Job.ellipse(Ellipse(0, 0, 99, 99)))
  expect is_quick(patch, job, painted(patch, job))

  sim.allow_panics(1)
  expect not is_quick(patch, job, 0)
}

test "a tile of a round, thin or flattened ellipse is quick, at its tips and between them" {
  radii = [0, 1, 2, 30, 707, max_radius]
  ellipse = Ellipse(0, 0, each(radii), each(radii))
  for frame in frames_on(ellipse) {
    pixel_count = painted(Patch(frame), :ellipse(ellipse))
    expect pixel_count > 0 and is_quick(Patch(frame), :ellipse(ellipse), pixel_count)
  }
}

test "a tile is quick where floats can't tell where the outline enters it" {
  NearTie { a, b, u, v } = each(near_ties())
  (ellipse, x, y) = each((Ellipse(0, 0, a, b), u, v), (Ellipse(0, 0, b, a), v, u))
  expect is_quick(Patch(Rect(x, y, x + 1, y + 1)), :ellipse(ellipse), 1)
}

test "a tile of the longest lines is quick, whether they're level, upright or slanted" {
  offsets = [-max_coordinate, -707, -1, 0, 1, 707, max_coordinate]
  (x, y) = (each(offsets), each(offsets))
  job = Job.line(Line(-x, -y, x, y))
  for side in [-1, 0, 1] {
    tile = Patch(frame_around(side * x, side * y))
    pixel_count = painted(tile, job)
    expect pixel_count > 0 and is_quick(tile, job, pixel_count)
  }
}

test "a large patch is quick if the shape misses it, or has only a few pixels in it" {
  patch = Patch(Rect(0, 0, 600, 600))
  (far, r) = (max_coordinate, max_radius)
  (job, pixel_count) = each(
    (Job.line(Line(-far, -1, far, -1)), 0),                // Along the top
    (Job.line(Line(600, -far, 600, far)), 0),              // Along the side
    (Job.line(Line(-far, -1, far, 0)), 600),               // Just inside the top
    (Job.line(Line(-far, far - 1, far - 1, -far)), 0),     // Past the first corner
    (Job.line(Line(-far, far, far, -far)), 1),             // Through it
    (Job.line(Line(600 - far, -far, far, far - 600)), 0),  // Past another corner
    (Job.line(Line(300, 300, 302, 301)), 3),               // Tiny
    (Job.line(Line(-far, 300, 2, 300)), 3),                // Level, and ends just inside
    (Job.ellipse(Ellipse(300, 300, r, r)), 0),             // All around it
    (Job.ellipse(Ellipse(300, 300, r, 302)), 0),           // Thin, and all around it
    (Job.ellipse(Ellipse(300, 300, 302, r)), 0),
    (Job.ellipse(Ellipse(-353_554, -353_554, r, r)), 0),  // Past the first corner
    (Job.ellipse(Ellipse(-353_553, -353_553, r, r)), 2),  // Through it
    (Job.ellipse(Ellipse(-450_000, -1, r, 1)), 0),        // Thin, and along the top
    (Job.ellipse(Ellipse(-1, -450_000, 1, r)), 0),        // Thin, and along the side
    (Job.ellipse(Ellipse(300, -1, r, 0)), 0),             // Flattened, and along the top
    (Job.ellipse(Ellipse(2 - r, 300, r, 1)), 3),          // Thin, with its tip just inside
    (Job.ellipse(Ellipse(300, 2 - r, 0, r)), 3),          // Flattened, likewise
    (Job.ellipse(Ellipse(300, 300, 1, 1)), 4),            // Tiny
  )

  expect painted(patch, job) == pixel_count
  expect is_quick(patch, job, pixel_count)
}

// A shape that fits is drawn by other code than one that's cut.
test "a large shape that just fits in the patch, or just doesn't, is quick" {
  sizes = [1, 40, 700]
  (a, b) = (each(sizes), each(sizes))
  job = each(Job.ellipse(Ellipse(0, 0, a, b)), Job.line(Line(-a, -b, a, b)))
  patch = Patch(Rect(each(-a, 1 - a), -b, a + 1, b + 1))
  pixel_count = painted(patch, job)
  expect pixel_count > 0 and is_quick(patch, job, pixel_count)
}

test "a small patch of a large buffer is quick" {
  patch = Patch(Rect(0, 0, 600, 600)).clip(Rect(299, 299, 302, 302))
  job = each(
    Job.fill,
    Job.line(Line(0, 0, 599, 599)),
    Job.line(Line(0, 300, 599, 300)),
    Job.ellipse(Ellipse(300, 150, 290, 150)),
    Job.ellipse(Ellipse(300, 300, 0, 290)),
  )

  pixel_count = painted(patch, job)
  expect pixel_count > 0 and is_quick(patch, job, pixel_count)
}

// Returns a number from 0 to `limit`, and is as likely to have few digits as many.
fn any_size(limit: Int, edit rng: random.Rng) -> Int {
  rng.below((limit >> rng.below(limit.to_radix(2, 1).size)) + 1)
}

fn any_sign(edit rng: random.Rng) -> Int { 2 * rng.below(2) - 1 }

// This leaves room for a patch beyond it.
fn any_coordinate(edit rng: random.Rng) -> Int {
  any_sign(edit rng) * any_size(max_coordinate - 50_000, edit rng)
}

fn any_line(edit rng: random.Rng) -> Line {
  ends = List.filled_by(4, _ => any_coordinate(edit rng))
  Line(ends[0], ends[1], ends[2], ends[3])
}

fn any_ellipse(edit rng: random.Rng) -> Ellipse {
  Ellipse(0, 0, any_size(max_radius, edit rng), any_size(max_radius, edit rng))
}

// Returns a patch of any proportions that has a pixel, or that just misses it.
fn patch_near(x: Int, y: Int, edit rng: random.Rng) -> Patch {
  width = 1 + any_size(4000, edit rng)
  height = 1 + any_size(40_000 / width, edit rng)
  left = x + [1, 0, -width / 2, 1 - width, -width][rng.below(5)]
  top = y + [1, 0, -height / 2, 1 - height, -height][rng.below(5)]
  Patch(Rect(left, top, left + width, top + height))
}

fn patch_near_line(line: Line, edit rng: random.Rng) -> Patch {
  (x, y) = point_along(line, rng.below(101), 100)
  patch_near(x, y, edit rng)
}

fn patch_near_outline(ellipse: Ellipse, edit rng: random.Rng) -> Patch {
  (a, b) = (ellipse.x_radius, ellipse.y_radius)
  across = rng.below(2 * a + 1) - a
  down = any_sign(edit rng) * nearest_height(a, b, across)
  patch_near(ellipse.x + across, ellipse.y + down, edit rng)
}

test "any patch near any ellipse is quick" (seed: u64) {
  var rng = random.new(seed)
  ellipse = any_ellipse(edit rng)
  (patch, job) = (patch_near_outline(ellipse, edit rng), Job.ellipse(ellipse))
  expect is_quick(patch, job, painted(patch, job))
}

test "any patch near any line is quick" (seed: u64) {
  var rng = random.new(seed)
  line = any_line(edit rng)
  (patch, job) = (patch_near_line(line, edit rng), Job.line(line))
  expect is_quick(patch, job, painted(patch, job))
}

test "any patch near any dashed line is quick" (seed: u64) {
  var rng = random.new(seed)
  lengths = List.filled_by(2, _ => 1 + any_size(max_dash_length - 1, edit rng))
  dashed = DashedLine(any_line(edit rng), lengths[0], lengths[1])
  (patch, job) = (patch_near_line(dashed.line, edit rng), Job.dashed_line(dashed))
  expect is_quick(patch, job, painted(patch, job))
}

test "a dashed line doesn't pay for its gaps, or for dashes that are outside the patch" {
  (patch, far) = (Patch(Rect(1, 0, 4001, 4)), max_coordinate)
  line = each(
    Line(-far, 0, far, 3),           // Along the whole patch
    Line(1, 0, 4000, 3),             // Wholly inside
    Line(-far, -far, far, far),      // Across one end
    Line(-far, far - 1, far, -far),  // Past the first corner
  )

  lengths = [1, 900, max_dash_length]
  job = Job.dashed_line(DashedLine(line, each(lengths), each(lengths)))
  expect is_quick(patch, job, painted(patch, job))
}

// A row is allowed as much work as a pixel.
fn is_quick_solid(patch: Patch, job: Job, bounds: Rect) -> Bool {
  shared = patch.clip(bounds).area
  is_quick(patch, job, painted(patch, job) + (shared.bottom - shared.top))
}

// Returns the solid ellipse, a thin ring, and sectors that go past (1, 0) and that don't.
fn pieces_of(outer: Ellipse) -> List<Job> {
  ring = Ring(outer, max(outer.x_radius - 2, 0), max(outer.y_radius - 2, 0))
  [
    :solid_ellipse(outer),
    :ring(ring),
    :sector(Sector.of_ellipse(outer, (100, 99), (99, 100))),
    :sector(Sector.of_ring(ring, (-1, 1), (1, 1))),
  ]
}

test "a tile of a round, thin or flattened solid ellipse, ring or sector is quick" {
  radii = [0, 1, 707, max_radius]
  outer = Ellipse(0, 0, each(radii), each(radii))
  job = each(pieces_of(outer))
  for frame in frames_on(outer) { expect is_quick_solid(Patch(frame), job, outer.bounds()) }
}

test "any patch near any solid ellipse, ring or sector is quick" (seed: u64) {
  var rng = random.new(seed)
  outer = any_ellipse(edit rng)
  patch = patch_near_outline(outer, edit rng)
  expect is_quick_solid(patch, pieces_of(outer)[rng.below(4)], outer.bounds())
}

test "any patch near any triangle is quick" (seed: u64) {
  var rng = random.new(seed)
  side = any_line(edit rng)
  (x, y) = (any_coordinate(edit rng), any_coordinate(edit rng))
  triangle = Triangle(side.x0, side.y0, side.x1, side.y1, x, y)
  expect is_quick_solid(patch_near_line(side, edit rng), :triangle(triangle), triangle.bounds())
}

test "a solid shape doesn't pay for the columns that it misses, or for rows beyond its bounds" {
  patch = Patch(Rect(0, 0, 600, 600))
  (x, size) = each((300, 1), (300, 299), (-300, 299))
  outer = Ellipse(x, 300, size, size)
  needle = Triangle(x - size, 300 - size, x + size, 300 + size, x + size, 299 + size)
  job = each(pieces_of(outer) + [Job.triangle(needle)])
  expect is_quick_solid(patch, job, outer.bounds())
}

test "a patch that's wholly inside a ring's hole costs only the fixed amount" {
  (a, b, frame) = each(
    (1300, 1300, Rect(-50, -1299, 51, 1300)),  // Its corners are on the hole's outline.
    (1, 3000, Rect(-1, -2598, 2, 2599)),       // Likewise
    (0, 3000, Rect(0, -3000, 1, 3001)),        // It's all of the hole.
    (max_radius, max_radius, Rect(299_999, 390_000, 300_001, 400_001)),
  )

  ring = Ring(Ellipse(0, 0, max_radius, max_radius), a, b)
  job = each(Job.ring(ring), Job.sector(Sector.of_ring(ring, (-1, 1), (1, 1))))
  expect painted(Patch(frame), job) == 0 and is_quick(Patch(frame), job, 0)
}
