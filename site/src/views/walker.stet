// The player, who carries a dish or a note along the near side of the table.
import math { pi }
import ../state/hand
import ../state/meal
import ../state/party
import ../state/viewport
import ./dishes { Drawing, Envelope }
import ./face { Bust }

pub view Walker() {
  live player = party.reunion.person(party.reunion.player)

  // She takes a step for each seat that she passes, and ducks out of sight as the tree rises.
  live stride = ((viewport.camera.center - 0.5) * pi).sin()
  live drop = 113.0 - 6.0 * @stride.abs() + 300.0 * viewport.lift
  live x = viewport.frame.width / 2.0 - 50.0 * viewport.unit

  <g
    class="walker"
    aria-hidden="true"
    transform="translate({@x} {viewport.table_y}) scale({viewport.unit}) translate(0 {@drop}) rotate({@stride * 2.5} 0 70)"
  >
    <path class="sleeve outfit-{@player.style.outfit.name}" d="M26 56Q54 74 62 42"/>
    <g transform="scale(0.92)">
      <Bust person={@player} mood={if hand.load is none { :delighted } else { :calm }} gaze={1}/>
    </g>
    <path class="hand complexion" style.--tone="{@player.looks.skin}%" d="M60 35h7"/>
    <rect class="tray" x="32" y="27" width="66" height="4" rx="2"/>
    if hand.load is some(load) {
      <g transform="translate(65 27)">
        if load is :dish(dish) { <Drawing dish={dish}/> } else { <Envelope/> }
      </g>
    }
  </g>
}

const confetti_count = 28

// The dish that has just arrived, in a shower of confetti.
pub view Served() {
  <g class="served" transform="translate(0 24) scale(0.9)"><Drawing dish={meal.errand.dish}/></g>
  <g transform="translate(0 -80)">
    for i in 0..confetti_count {
      <rect
        class="confetti color-{i % 4}"
        width="7"
        height="4"
        style.--across="{i * 53 % 260 - 130}px"
        style.--up="{-40 - i * 37 % 110}px"
        style.animation-delay="{250 + i * 71 % 300}ms"
      />
    }
  </g>
}
