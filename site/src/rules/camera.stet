// Which stretch of the table is in view. A position along the table is measured in seats, so the
// middle of the first seat is at 0.5.
import ./seating { Seat }

// The size of the stage in pixels, and the length of the table.
pub data Frame { width: F64, height: F64, seats: F64 }

// `scale` is the width of one seat in pixels.
pub data Camera { center: F64, scale: F64 }

pub fn middle_of(seat: Seat) -> F64 { F64(seat) + 0.5 }

// The scale at which the player stands at the table, and sees nothing of the tree.
pub fn Frame.near_scale(self) -> F64 { min(@height / 4.2, @width / 4.0) }

pub fn Camera.x_of(self, position: F64, frame: Frame) -> F64 {
  frame.width / 2.0 + (position - @center) * @scale
}

pub fn Camera.position_at(self, x: F64, frame: Frame) -> F64 {
  @center + (x - frame.width / 2.0) / @scale
}

// The first seat that shows, and the one after the last.
pub fn Camera.seats_in_view(self, frame: Frame) -> (Int, Int) {
  count = frame.seats.to_int_clamped(0)
  (
    @position_at(0.0, frame).floor().to_int_clamped(0, count),
    @position_at(frame.width, frame).ceil().to_int_clamped(0, count),
  )
}
