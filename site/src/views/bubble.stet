// What a guest is saying. The card says it too, so a screen reader can skip this.
import ../rules/chart { position }
import ../rules/family { Id }
import ../state/hand
import ../state/party
import ../state/viewport

const bubble_width = 280.0
const tail_length = 9.0

// The tallest hair ends this many of the table's units above it.
const head_height = 134.0

// With fewer pixels than this above the heads, the words would be too small, so they go below.
const least_room = 56.0

pub view Bubble(guest: Id) {
  live words = hand.reply_of(guest).call
  live x = viewport.camera.x_of(position(party.reunion, guest), viewport.frame)
  live margin = min(bubble_width + 12.0, viewport.frame.width) / 2.0
  live middle = @x.clamp(@margin, viewport.frame.width - @margin)
  live headroom = viewport.table_y - head_height * viewport.unit - tail_length
  live is_below = @headroom < least_room
  live y = if @is_below { viewport.table_y + tail_length } else { @headroom }
  live room = if @is_below { viewport.frame.height - @y } else { @headroom }

  if 24.0 < @x < viewport.frame.width - 24.0 {
    <div
      class="speech"
      class.below={@is_below}
      aria-hidden="true"
      style.top="{@y}px"
      style.--room="{@room}px"
      style.--letters="{@words.char_count()}"
      key={@words}
    >
      <p class="bubble" style.left="{@middle}px" style.width="{bubble_width}px">{@words}</p>
      <div class="tail" style.left="{@x}px"></div>
    </div>
  }
}
