// The picture, and the gestures that move along it.
import extra/gestures
import ../rules/family { Id }
import ../state/landmarks { Landmark }
import ../state/talk
import ../state/viewport
import ./bubble { Bubble }
import ./face { CameoOutline }
import ./garden { Garden }
import ./table { Table }
import ./tree { Legend, Tree }
import ./walker { Walker }

// The wheel zooms, unless it's turned sideways.
fn turn_wheel(event: PointerEvent) {
  event.prevent_default()
  viewport.follow(
    gestures.wheel(event, always_zooms: not event.shift and event.dy.abs() > event.dx.abs())
  )
}

pub view Stage() {
  live frame = viewport.frame
  live lawn_y = viewport.table_y + 88.0 * viewport.unit

  // These start afresh with the picture, since a new one doesn't hear the old one's fingers lift.
  var pointers = gestures.Pointers.new()
  var flick = gestures.Flick.new()

  // A guest hears a press before the stage does, and leaves their id here for it.
  var touched: Id? = none
  var pressed: Id? = none

  fn press(event: PointerEvent) {
    @pressed = @touched.take()
    if event.button != 0 { return }
    viewport.stop()
    @pointers.press(event)
    @flick = gestures.Flick.new()
  }

  fn drag(event: PointerEvent) {
    motion = @pointers.move(event) else return
    @flick.add(motion, event.time_stamp)
    viewport.follow(motion)
  }

  fn lift(event: PointerEvent) {
    if @pointers.count() == 0 { return }
    if @pointers.lift(event) {
      tap(event)
    } else if @pointers.count() == 0 and @flick.speed(event.time_stamp) is some((speed, _)) {
      viewport.coast(speed)
    }
  }

  // A tap on a face greets that guest. From far off, a tap on anything else goes closer.
  fn tap(event: PointerEvent) {
    if @pressed is some(guest) {
      talk.greet(guest)
    } else if not table.shows_faces {
      viewport.zoom(3.0, event.x)
    }
  }

  <div id={Landmark.stage.id} class="stage">
    <svg
      width={@frame.width}
      height={@frame.height}
      role="group"
      aria-label="The table"
      on.pointerdown={press(event)}
      on.pointermove={drag(event)}
      on.pointerup={lift(event)}
      on.pointercancel={@pointers.cancel(event)}
      on.wheel={turn_wheel(event)}
    >
      <CameoOutline/>
      if viewport.lift < 1.0 { <Garden/> }
      <rect
        class="parchment"
        width={@frame.width}
        height={@frame.height}
        opacity={min(viewport.lift * 1.6, 1.0)}
      />
      if viewport.lift > 0.0 { <Tree on.press={@touched = value}/> }
      <rect class="lawn" y={@lawn_y} width={@frame.width} height={@frame.height - @lawn_y}/>
      <Table on.press={@touched = value}/>
      if viewport.lift < 0.5 { <Walker/> }
    </svg>
    if viewport.lift < 0.3 and talk.guest is some(guest) { <Bubble guest={guest}/> }
    if viewport.lift > 0.6 { <Legend/> }
  </div>
}
