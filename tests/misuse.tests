// A caller's mistakes, which have to panic on every call, so that they can't stay hidden until some
// shape happens to reach the end of the buffer.
import patchdraw { DashedLine, Ellipse, Line, Patch, Rect, Ring, Sector, Triangle }
import runtime
import sim
import tasks
import ./jobs { Job }
import ./pictures { paper }

type Ending = returned | refused_at_the_call | panicked_inside

// A panic takes the buffer with it, so nothing can look at its pixels afterward. But a broken
// `require` is reported at its caller, so one that's reported in this file or in `Job.paint`
// stopped the call before any of its body ran.
fn ending_of(call: concurrent fn()) -> Ending {
  sim.allow_panics(1)
  tasks.isolated(() => call()) catch tasks.StopReport(_) {
    stop = runtime.last_stop() else panic("the call was stopped")
    is_in_caller = stop.file.ends_with("misuse.tests") or stop.file.ends_with("jobs.stet")
    is_at_call = stop.kind == "Requires" and is_in_caller
    return if is_at_call { :refused_at_the_call } else { :panicked_inside }
  }

  :returned
}

fn drawing(job: Job, patch: Patch, buffer_size: Int) -> Ending {
  ending_of(() => {
    var pixels = List.filled(buffer_size, paper)
    job.paint(patch, edit pixels)
  })
}

test "a buffer that's too short panics before anything is drawn, whether the shape hits or misses" {
  (stride, needed) = each((20, 200), (25, 245))
  screen = Patch(Rect(0, 0, 20, 10), stride)

  // Only the first of these includes the buffer's last pixel, and the last is empty.
  patch = screen.clip(each(screen.frame, Rect(0, 0, 9, 5), Rect(3, 3, 3, 3)))
  job = each(
    Job.fill,
    Job.line(Line(1, 1, 5, 3)),              // Wholly inside
    Job.line(Line(-19, -9, 38, 18)),         // Cut, and through the last pixel
    Job.line(Line(0, 0, 19, 0)),             // A long row
    Job.line(Line(30, 0, 40, 9)),            // Off to the side
    Job.line(Line(0, -9, 19, -1)),           // Above
    Job.line(Line(-9, 2, 2, -9)),            // A miss whose bounds overlap the patch
    Job.ellipse(Ellipse(4, 2, 3, 2)),        // Wholly inside
    Job.ellipse(Ellipse(0, 9, 19, 7)),       // Cut, and through the last pixel
    Job.ellipse(Ellipse(4, 2, 3, 0)),        // Flattened
    Job.ellipse(Ellipse(50, 50, 3, 2)),      // Far away
    Job.ellipse(Ellipse(9, 4, 99, 99)),      // All around the patch
    Job.ellipse(Ellipse(-80, -80, 99, 99)),  // A miss whose bounds overlap the patch
    Job.dashed_line(DashedLine(Line(1, 1, 5, 3), 2, 1)),
    Job.dashed_line(DashedLine(Line(0, 0, 19, 9), 1, 99)),
    Job.dashed_line(DashedLine(Line(30, 0, 40, 9), 2, 1)),
    Job.solid_ellipse(Ellipse(4, 2, 3, 2)),
    Job.solid_ellipse(Ellipse(50, 50, 3, 2)),
    Job.solid_ellipse(Ellipse(9, 4, 99, 99)),
    Job.ring(Ring(Ellipse(4, 2, 3, 2), 1, 1)),
    Job.ring(Ring(Ellipse(50, 50, 3, 2), 1, 1)),
    Job.ring(Ring(Ellipse(9, 4, 99, 99), 90, 90)),
    Job.sector(Sector.of_ellipse(Ellipse(4, 2, 3, 2), (1, 0), (0, -1))),
    Job.sector(Sector.of_ellipse(Ellipse(50, 50, 3, 2), (1, 0), (1, 0))),
    Job.sector(Sector.of_ring(Ring(Ellipse(9, 4, 99, 99), 90, 90), (1, 0), (0, -1))),
    Job.triangle(Triangle(1, 1, 5, 3, 2, 4)),
    Job.triangle(Triangle(30, 0, 40, 9, 35, 20)),
  )

  expect drawing(job, patch, needed) == :returned
  expect drawing(job, patch, each(needed - 1, 0)) == :refused_at_the_call
}

test "index_of panics for a pixel that's outside the frame, even one in the padding" {
  patch = Patch(Rect(-2, 5, 3, 9), stride: 8).clip(Rect(0, 6, 1, 7))
  expect patch.index_of(-2, 5) == 0 and patch.index_of(2, 8) == 28

  (x, y) = each((-3, 6), (3, 6), (0, 4), (0, 9))
  expect ending_of(() => { _ = patch.index_of(x, y) }) == :refused_at_the_call
}
