// The whole table in one strip, which shows where the camera is and moves it.
import icons { Icon }
import extra/zoomable/buttons { Buttons }
import ../rules/camera { middle_of }
import ../rules/chart
import ../rules/family { Id }
import ../state/hand
import ../state/lens
import ../state/party
import ../state/talk
import ../state/viewport

pub view Overview() {
  live frame = viewport.frame

  <nav class="overview" aria-label="Getting about">
    <button class="small" on.click={viewport.go_home()}>
      <Icon name={icons.armchair}/>"My seat"
    </button>
    <Strip/>
    <div class="zoom">
      <Buttons
        can_zoom_in={viewport.heading.scale < @frame.closest_scale()}
        can_zoom_out={viewport.heading.scale > @frame.far_scale()}
        on.zoom={viewport.zoom(value, @frame.width / 2.0)}
      />
    </div>
  </nav>
}

fn percent(position: F64) -> F64 { (position / viewport.frame.seats * 100.0).round_to(2) }

// A slider lies unseen over the picture, and takes the pointer and the keys.
view Strip() {
  live seats = party.reunion.size()
  live in_view = viewport.camera.seats_in_view(viewport.frame)
  live seat_number = viewport.camera.center.to_int_clamped(0, @seats - 1) + 1

  <div class="strip">
    <svg viewBox="0 0 {@seats} 10" preserveAspectRatio="none" aria-hidden="true">
      for shade in 0..lens.legend(lens.lens).size {
        <path class="band {lens.lens.name}-{shade}" d={bands(shade)}/>
      }

      if not hand.marked.is_empty() { <path class="ticks" d={ticks(hand.marked)}/> }
    </svg>
    <div
      class="window"
      style.left="{percent(F64(@in_view.0 + @in_view.1) / 2.0)}%"
      style.width="{percent(F64(@in_view.1 - @in_view.0))}%"
    ></div>
    <div
      class="pin yours"
      style.left="{percent(chart.position(party.reunion, party.reunion.player))}%"
    ></div>
    if talk.guest is some(guest) {
      <div class="pin theirs" style.left="{percent(chart.position(party.reunion, guest))}%"></div>
    }

    <input
      type="range"
      aria-label="Seat along the table"
      min="1"
      max={@seats}
      value={@seat_number}
      on.input={viewport.jump_to(middle_of(Size(value - 1)))}
    />
  </div>
}

// A household takes its host's color.
fn bands(shade: Int) -> Text {
  var path = ""
  for household in party.households {
    if lens.shade_of(household.host) != shade { continue }
    width = F64(household.members.size)
    path.add("M{household.center - width / 2.0} 5h{width}")
  }

  path
}

fn ticks(guests: [Id]) -> Text {
  guests.map(id => "M{chart.position(party.reunion, id)} -1v-5").join("")
}
