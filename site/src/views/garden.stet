// The orchard behind the table. Its farther layers slide past more slowly.
import ../state/viewport

pub view Garden() {
  live frame = viewport.frame

  <defs>
    <linearGradient id="sky" x2="0" y2="1">
      <stop offset="0" stop-color="#8fc3d6"/>
      <stop offset="0.55" stop-color="#fdeac4"/>
    </linearGradient>
  </defs>
  <rect width={@frame.width} height={@frame.height} fill="url(#sky)"/>
  <Layer pace={0.06} y={viewport.table_y}><Hills/></Layer>
  <Layer pace={0.25} y={viewport.table_y}><Orchard/></Layer>
  <Layer pace={0.6} y={viewport.table_y}><Hedge/></Layer>
  <Layer pace={0.8} y={0.0}><Bunting/></Layer>
}

const tile_width = 900.0

// Repeats a tile across the stage. `pace` is how fast it moves, where the table's is 1.
view Layer(pace: F64, y: F64, children: view()) {
  live size = viewport.frame.near_scale() / 100.0
  live shift = (viewport.camera.center * 100.0 * pace).floor_mod(tile_width)
  live count = (viewport.frame.width / @size / tile_width).to_int_clamped(0, 20) + 2

  <g transform="translate(0 {y}) scale({@size}) translate({-@shift} 0)">
    for tile in 0..@count {
      <g transform="translate({F64(tile) * tile_width} 0)">children()</g>
    }
  </g>
}

view Hills() {
  <path class="cloud" d="M110-212h130M145-225h55M590-232h90M615-243h36"/>
  <path class="far-hill" d="M0-140C120-140 170-185 310-185S520-130 640-130S800-140 901-140V150H0Z"/>
  <path
    class="near-hill"
    d="M0-125C150-125 190-105 330-105S520-155 680-155S820-125 901-125V150H0Z"
  />
}

view Orchard() {
  for (x, size) in [(90, 1.0), (330, 0.78), (520, 1.08), (760, 0.86)] key x {
    <g transform="translate({x} -60) scale({size})">
      <path class="trunk" d="M0 20V-70M0-38L-18-62M0-46L16-70"/>
      <path class="leaves" d="M-30-84h.1M0-108h.1M32-86h.1M0-84h.1"/>
      <path class="apples" d="M-38-88h.1M-10-112h.1M18-98h.1M40-78h.1M-8-76h.1"/>
    </g>
  }
}

view Hedge() {
  <path class="hedge" d="M0-66{"q25-26 50-4q22-16 45 2q28-22 55 2".repeat(6)}h1V150H0Z"/>
}

view Bunting() {
  for swag in 0..3 {
    <g transform="translate({swag * 300} 0)">
      <path class="string" d="M0 2Q150 54 300 2"/>
      for flag in 0..8 {
        along = (F64(flag) + 0.5) / 8.0
        <path
          class="flag flag-{(swag * 8 + flag) % 4}"
          d="M-11 0H11L0 24Z"
          transform="translate({along * 300.0} {2.0 + 104.0 * along * (1.0 - along)}) rotate({19.0 - 38.0 * along})"
        />
      }
    </g>
  }
}
