// The size of the stage, and where the camera is.
import extra/gestures { Motion }
import ../rules/camera { Camera, Frame, eased, middle_of }
import ../rules/seating { Seat }
import ./party

var window_size = Window.size()

task follow_window {
  loop {
    await Window.wait_for(["resize"])
    old_frame = copy @frame
    @window_size = Window.size()

    // Someone who's standing at the table, or walking there, still is after their phone has turned.
    @aim = @aim.map(it => it.refitted(old_frame, @frame))
    if fly_to.running and @destination is some(goal) { fly_to(goal.refitted(old_frame, @frame)) }
  }
}

// The stage is as wide as the window, and leaves room for the bar above it and the cards below.
pub live frame = Frame {
  width: max(F64(@window_size.0), 240.0),
  height: stage_height(F64(@window_size.0), F64(@window_size.1)),
  seats: F64(party.reunion.size()),
}

// These widths are the ones at which the style sheets rearrange the cards.
fn stage_height(width: F64, height: F64) -> F64 {
  room = if width < 760.0 {
    height * 0.42
  } else if width < 1100.0 {
    height - (height / 2.0).clamp(330.0, 460.0)
  } else {
    height - 330.0
  }

  max(room, 240.0).round()
}

// The camera is at the player's seat until it's moved, and goes back there for a new family.
var aim: Camera? = none

task start_at_home {
  restart on party.seed

  stop()
  @aim = none
}

live home = standing_at(party.reunion.seat(party.reunion.player))
pub live camera = (@aim else @home).within(@frame)

pub fn standing_at(seat: Seat) -> Camera {
  Camera { center: middle_of(seat), scale: @frame.near_scale() }
}

// The table is drawn in units of a hundredth of a seat. This is how many pixels high one of them
// is. From far off the guests get thinner but no shorter, so that the table is still there to see.
pub live unit = max(@camera.scale / 100.0, 0.15)

// How far the tree has risen, from 0 at the table to 1 at half that scale.
pub live lift = eased((0.92 - @camera.scale / @frame.near_scale()) / 0.42)

// Where the far edge of the tabletop is on the stage. It sinks to make room for the tree.
pub live table_y = @frame.height - (170.0 - 66.0 * @lift) * @unit

// Where the camera will be once it has landed. Presses that come quickly add up from here.
var destination: Camera? = none
pub live heading = if fly_to.running { @destination else @camera } else { @camera }
pub live is_at_table = @heading.scale > @frame.tree_scale()

pub fn stop() {
  fly_to.stop()
  coast.stop()
}

pub fn follow(motion: Motion) {
  stop()
  @aim = @camera.moved(motion.x, motion.dx, motion.scale, @frame)
}

// Zooms about a point that's `x` pixels along the stage.
pub fn zoom(factor: F64, x: F64) { fly_to(@heading.moved(x, 0.0, factor, @frame)) }

// Moves along the table by a share of the stage's width.
pub fn pan(screens: F64) {
  fly_to(@heading.moved(0.0, -screens * @frame.width, 1.0, @frame))
}

pub fn slide_to(position: F64) { fly_to(Camera { center: position, scale: @heading.scale }) }

pub fn jump_to(position: F64) {
  stop()
  @aim = Camera { center: position, scale: @camera.scale }
}

pub fn go_home() { fly_to(@home) }

pub action fly_to(place: Camera) {
  restart if running

  coast.stop()
  start = copy @camera
  goal = place.within(@frame)
  @destination = goal
  if not Window.matches_media("(prefers-reduced-motion: reduce)") {
    duration = start.flight_time(goal, @frame)
    takeoff = await Window.next_frame()
    loop {
      progress = (await Window.next_frame() - takeoff) / duration
      if progress >= 1.0 { break }
      @aim = start.toward(goal, eased(progress), @frame)
    }
  }

  @aim = goal
}

// Lets the table slide on after a flick. The speed is in pixels a millisecond.
pub action coast(first_speed: F64) {
  restart if running

  var speed = first_speed, last_frame = await Window.next_frame()
  while speed.abs() > 0.02 {
    now = await Window.next_frame()
    elapsed = min(now - last_frame, 50.0)
    last_frame = now
    @aim = @camera.moved(0.0, speed * elapsed, 1.0, @frame)
    speed *= (-elapsed / 380.0).exp()
  }
}
