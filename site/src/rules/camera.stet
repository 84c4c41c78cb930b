// Which stretch of the table is in view. A position along the table is measured in seats, so the
// middle of the first seat is at 0.5.
import ./seating { Seat }

// The size of the stage in pixels, and the length of the table.
pub data Frame { width: F64, height: F64, seats: F64 }

// `scale` is the width of one seat in pixels.
pub data Camera { center: F64, scale: F64 }

pub fn middle_of(seat: Seat) -> F64 { F64(seat) + 0.5 }

// The scale at which the player stands at the table, and sees nothing of the tree.
pub fn Frame.near_scale(self) -> F64 { min(@height / 4.2, @width / 4.0) }

pub fn Frame.closest_scale(self) -> F64 { @near_scale() * 1.3 }

// By this scale the tree has risen all the way.
pub fn Frame.tree_scale(self) -> F64 { @near_scale() / 2.0 }

// At this scale the whole table shows, with a margin at each end.
pub fn Frame.far_scale(self) -> F64 { @width / (@seats * (1.0 + 2.0 * end_margin)) }

const end_margin = 0.02

// The camera that has the tree up, and shows everything from `left` to `right`.
pub fn Camera.framing(left: F64, right: F64, frame: Frame) -> Camera {
  usable_width = frame.width - 150.0
  Camera {
    center: (left + right) / 2.0,
    scale: min(usable_width / max(right - left, 1.0), frame.tree_scale()),
  }
}

pub fn Camera.x_of(self, position: F64, frame: Frame) -> F64 {
  frame.width / 2.0 + (position - @center) * @scale
}

pub fn Camera.position_at(self, x: F64, frame: Frame) -> F64 {
  @center + (x - frame.width / 2.0) / @scale
}

// The first seat that shows, and the one after the last.
pub fn Camera.seats_in_view(self, frame: Frame) -> (Int, Int) {
  count = frame.seats.to_int_clamped(0)
  (
    @position_at(0.0, frame).floor().to_int_clamped(0, count),
    @position_at(frame.width, frame).ceil().to_int_clamped(0, count),
  )
}

// The camera that comes nearest to this one, and neither loses the table nor gets too close to it.
pub fn Camera.within(self, frame: Frame) -> Camera {
  scale = @scale.clamp(frame.far_scale(), frame.closest_scale())

  // Close up, an end of the table can be brought to the middle. Far off, there's no room for that.
  spare_seats = frame.seats * end_margin
  half_view = frame.width / 2.0 / scale
  reach = (half_view - spare_seats).clamp(0.5, frame.seats / 2.0)
  Camera { center: @center.clamp(reach, frame.seats - reach), scale }
}

// The camera that's as far from the table in a new frame as this one was in the old.
pub fn Camera.refitted(self, from: Frame, to: Frame) -> Camera {
  // Dividing first keeps `tree_scale` exact, which decides whether she's at the table.
  Camera { center: @center, scale: @scale / from.near_scale() * to.near_scale() }
}

// Slides by `dx` pixels and then zooms about `x`, so that what's under a gesture stays under it.
pub fn Camera.moved(self, x: F64, dx: F64, zoom: F64, frame: Frame) -> Camera {
  held = @position_at(x - dx, frame)
  scale = (@scale * zoom).clamp(frame.far_scale(), frame.closest_scale())
  Camera { center: held - (x - frame.width / 2.0) / scale, scale }.within(frame)
}

// Where the camera is on its way to `goal`, as `progress` goes from 0 to 1. On a long trip it draws
// back to cover the distance, along van Wijk and Nuij's path for smooth panning and zooming.
pub fn Camera.toward(self, goal: Camera, progress: F64, frame: Frame) -> Camera {
  (start, end) = @flight_angles(goal, frame) else return Camera {
    center: @center + (goal.center - @center) * progress,
    scale: @scale * (goal.scale / @scale).pow(progress),
  }

  angle = start + (end - start) * progress
  covered = (angle.tanh() - start.tanh()) / (end.tanh() - start.tanh())
  Camera {
    center: @center + (goal.center - @center) * covered,
    scale: @scale * angle.cosh() / start.cosh(),
  }
}

// How long that trip should take, in milliseconds.
pub fn Camera.flight_time(self, goal: Camera, frame: Frame) -> F64 {
  length = if @flight_angles(goal, frame) is some((start, end)) {
    end - start
  } else {
    (goal.scale / @scale).ln().abs()
  }

  min(250.0 + 220.0 * length, 2400.0)
}

// Returns none for a trip of less than a stage's width, which needs no drawing back.
fn Camera.flight_angles(self, goal: Camera, frame: Frame) -> (F64, F64)? {
  stride = 2.0 * (goal.center - @center).abs()
  (from, to) = (frame.width / @scale, frame.width / goal.scale)
  if stride < 2.0 * min(from, to) { return none }
  growth = to * to - from * from
  (
    -((growth + stride * stride) / (2.0 * from * stride)).asinh(),
    -((growth - stride * stride) / (2.0 * to * stride)).asinh(),
  )
}

// Goes from 0 to 1 as `progress` does, but starts and stops gently.
pub fn eased(progress: F64) -> F64 {
  part = progress.clamp(0.0, 1.0)
  part * part * (3.0 - 2.0 * part)
}
