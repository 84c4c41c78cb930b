// What a guest is saying, above their head. The card says it too, so a screen reader can skip this.
import ../rules/chart { position }
import ../rules/family { Id }
import ../state/meal
import ../state/party
import ../state/viewport

const bubble_width = 280.0

pub view Bubble(guest: Id) {
  live words = meal.reply_of(guest).call
  live x = viewport.camera.x_of(position(party.reunion, guest), viewport.frame)
  live margin = min(bubble_width + 12.0, viewport.frame.width) / 2.0
  live middle = @x.clamp(@margin, viewport.frame.width - @margin)
  live bottom = viewport.frame.height - max(viewport.table_y - 134.0 * viewport.unit, 84.0)

  if 24.0 < @x < viewport.frame.width - 24.0 {
    <div class="speech" aria-hidden="true" style.bottom="{@bottom}px" key={@words}>
      <p class="bubble" style.left="{@middle}px" style.width="{bubble_width}px">{@words}</p>
      <div class="tail" style.left="{@x}px"></div>
    </div>
  }
}
