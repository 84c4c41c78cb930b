// The size of the stage, and where the camera is.
import ../rules/camera { Camera, Frame, middle_of }
import ./party

var window_size = Window.size()

task follow_window {
  loop {
    await Window.wait_for(["resize"])
    @window_size = Window.size()
  }
}

// The stage is as wide as the window, and leaves room for the bar above it and the cards below.
pub live frame = Frame {
  width: max(F64(@window_size.0), 240.0),
  height: stage_height(F64(@window_size.0), F64(@window_size.1)),
  seats: F64(party.reunion.size()),
}

fn stage_height(width: F64, height: F64) -> F64 {
  is_phone = width < 760.0
  max(if is_phone { height * 0.42 } else { height - 330.0 }, 240.0).round()
}

pub live camera = Camera {
  center: middle_of(party.reunion.seat(party.reunion.player)),
  scale: @frame.near_scale(),
}

// The table is drawn in units of a hundredth of a seat. This is how many pixels high one of them
// is.
pub live unit = @camera.scale / 100.0

// Where the far edge of the tabletop is on the stage.
pub live table_y = @frame.height - 150.0 * @unit
