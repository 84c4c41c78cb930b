// The table and those who sit at it. A seat is 100 units wide, and the tabletop begins at 0.
import ../rules/camera { middle_of }
import ../rules/family { Id, Person }
import ../rules/seating { Seat }
import ../state/hand
import ../state/meal
import ../state/party
import ../state/talk
import ../state/viewport
import ./crowd { Crowd }
import ./face { Bust, Mood }
import ./walker { Served }

// Someone who's standing at the table always sees faces. Farther off, with narrower seats than this
// there would be too many to draw, and too small to read.
pub live shows_faces =
  viewport.lift == 0.0 or viewport.camera.scale >= max(22.0, viewport.frame.width / 64.0)

// `on.press` says which guest a pointer came down on, which may be the start of a tap or a drag.
pub view Table(on.press: Id) {
  live in_view = viewport.camera.seats_in_view(viewport.frame)
  live left = viewport.camera.x_of(0.0, viewport.frame)

  <g transform="translate({@left} {viewport.table_y}) scale({viewport.camera.scale / 100.0} {viewport.unit})">
    if @shows_faces {
      for seat in @in_view.0..@in_view.1 { <Place seat={seat} on.press={on.press(value)}/> }
    } else {
      <Crowd first={@in_view.0} end={@in_view.1}/>
    }
  </g>
}

view Place(seat: Seat, on.press: Id) {
  live id = party.reunion.seating.guest_at[seat]
  live person = party.reunion.person(@id)
  live is_player = @id == party.reunion.player
  live is_chosen = talk.guest == @id
  live mood: Mood = if meal.is_served(@id) {
    :delighted
  } else if @is_chosen {
    :talking
  } else {
    :calm
  }

  // Guests look toward the player, who stands in the middle of the stage.
  live gaze = (viewport.camera.center - middle_of(seat)).round().to_int_clamped(-1, 1)

  <g
    class="place guest"
    class.chosen={@is_chosen}
    class.marked={hand.marked.has(@id)}
    transform="translate({seat * 100 + 50} 0)"
    role="button"
    tabindex="-1"
    aria-label={if @is_player { "Your chair" } else { @person.full_name() }}
    on.pointerdown={on.press(@id)}
    on.keydown.enter={talk.greet(@id)}
    on.click={if event.click_count == 0 { talk.greet(@id) }}
  >
    <rect class="target" x="-50" y="-130" width="100" height="200"/>
    <circle class="halo" cy={if @person.age() == :child { -48 } else { -70 }} r="56"/>
    <Chair/>
    if not @is_player {
      <Sitter person={@person} mood={@mood} gaze={@gaze}/>
    }
    <Cloth seat={seat}/>
    <Setting seat={seat}/>
    if not @is_player and @person.age() != :portrait {
      <path class="hands complexion" d="M-32 4h3M29 4h3" style.--tone="{@person.looks.skin}%"/>
    }
    if meal.is_served(@id) { <Served/> }
    <g class="place-card" class.yours={@is_player}>
      <rect x="-37" y="35" width="74" height="27" rx="2"/>
      <text class="first-name" y="48">
        if @is_player { "You" } else { {@person.name} }
      </text>
      <text class="surname" y="58">
        if @is_player { {@person.full_name()} } else { {@person.surname} }
      </text>
    </g>
  </g>
}

view Chair() {
  <path class="chair" d="M-30 0V-84M30 0V-84M-30-76Q0-90 30-76M-30-26H30M-11-80V-26M11-80V-26"/>
}

view Sitter(person: Person, mood: Mood, gaze: Int) {
  match person.age() {
    :portrait => {
      <rect class="canvas" x="-39" y="-118" width="78" height="114"/>
      <g transform="translate(0 -68) scale(0.82)">
        <Bust person={person} mood={mood} gaze={gaze}/>
      </g>
      <rect class="gilt" x="-39" y="-118" width="78" height="114" rx="2"/>
      <rect class="beading" x="-39" y="-118" width="78" height="114" rx="2"/>
    }
    :child => <g transform="translate(0 -52) scale(0.94 0.84)">
      <Bust person={person} mood={mood} gaze={gaze}/>
    </g>
    else => <g transform="translate(0 -78) scale(1.06)">
      <Bust person={person} mood={mood} gaze={gaze}/>
    </g>
  }
}

// Each piece is a little wider than its seat, so that no seam shows between them.
view Cloth(seat: Seat) {
  if seat % 3 == 0 { <rect class="leg" x="-48" y="84" width="9" height="46"/> }
  <rect class="tabletop" x="-51" width="101.5" height="52"/>
  <path
    class="drape"
    d="M-51 52H50.5V92q-12.6 12-25.3 0q-12.6 12-25.3 0q-12.6 12-25.3 0q-12.6 12-25.6 0Z"
  />
  <path class="trim" d="M-51 82H50.5"/>
  <text class="seat-number" y="75">{(seat + 1).with_commas()}</text>
}

view Setting(seat: Seat) {
  <ellipse class="plate" cy="19" rx="26" ry="11"/>
  <path class="cutlery" d="M-32 14l-2 14M32 14l2 14"/>
  match seat * 7 % 5 {
    0 | 1 => {
      <ellipse class="roast" cx="-5" cy="17" rx="10" ry="5"/>
      <path class="peas" d="M9 20h.1M13 17h.1M14 21h.1M9 15h.1"/>
    }
    2 => <path class="carrots" d="M-12 20l11-5M-4 22l12-6M5 22l8-4"/>
    3 => {
      <path class="potatoes" d="M-9 18h2M0 15h2M1 21h2"/>
      <path class="peas" d="M12 19h.1M15 16h.1"/>
    }
    else => <path class="peas" d="M-3 19h.1M5 17h.1"/>
  }

  // These stand on the left, since the next place is drawn over the right.
  if seat % 4 == 1 {
    <path class="candle" d="M-50 18V-14"/>
    <path class="candlestick" d="M-57 24Q-50 10-43 24Z"/>
    <path class="flame" d="M-50-29q7 10 0 13q-7-3 0-13"/>
  } else if seat > 0 {
    <path class="tumbler" d="M-55 2l1.5 19h9L-43 2Z"/>
  }
}
