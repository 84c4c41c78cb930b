// The picture: the garden, and the table in it.
import ../state/viewport
import ./garden { Garden }
import ./table { Table }

pub view Stage() {
  live frame = viewport.frame
  live lawn_y = viewport.table_y + 112.0 * viewport.unit

  <div class="stage">
    <svg width={@frame.width} height={@frame.height} role="group" aria-label="The table">
      <Garden/>
      <rect class="lawn" y={@lawn_y} width={@frame.width} height={@frame.height - @lawn_y}/>
      <Table/>
    </svg>
  </div>
}
