// The family tree, which rises from behind the guests as the camera draws back.
import ../rules/chart { Branch, Household }
import ../rules/family { Id, generation_count }
import ../rules/kinship { Tie }
import ../state/hand
import ../state/lens { Lens }
import ../state/party
import ../state/route
import ../state/talk
import ../state/viewport
import ./face { Cameo }

live branches = chart.branches(party.reunion)

// The youngest row hangs just above the guests' heads, and the founders' rises to the top.
live heads_y = viewport.table_y - 122.0 * viewport.unit
live full_gap = (@heads_y - 68.0) / F64(generation_count - 1)
live row_gap = @full_gap * viewport.lift
live top_y = @heads_y - 18.0 * viewport.lift - @row_gap * F64(generation_count - 1)

live has_names = @full_gap >= 38.0

live face_size =
  (if @has_names { @full_gap - 15.0 } else { @full_gap - 4.0 }).clamp(14.0, 42.0).round()

live pitch = if @has_names { 46.0 } else { @face_size + 3.0 }

fn row_y(generation: Int) -> F64 { @top_y + @row_gap * F64(generation) }
fn x_of(position: F64) -> F64 { viewport.camera.x_of(position, viewport.frame) }

pub view Tree(on.press: Id) {
  live first = viewport.camera.position_at(-120.0, viewport.frame)
  live end = viewport.camera.position_at(viewport.frame.width + 120.0, viewport.frame)
  live nearby = party.households.filter(household => @first < household.center < @end)
  live shown =
    chart.faces_to_draw(party.reunion, @nearby, route.path, viewport.camera.scale, @pitch)

  // Under this transform, x is in seats and y is in generations.
  live by_seat = "translate({x_of(0.0)} {@top_y}) scale({viewport.camera.scale} {@row_gap})"

  <g class="tree" opacity={viewport.lift}>
    <g transform={@by_seat}>
      <Branches/>
      if route.tie is some(tie) { <Route tie={tie}/> }
    </g>
    for household in @shown {
      <Faces household={household} on.press={on.press(value)}/>
    }

    // These come last, so that no face can hide one.
    if not hand.marked.is_empty() { <g transform={@by_seat}><Marks shown={@shown}/></g> }
  </g>
}

// Branches are chosen for a longer stretch than shows, so that most frames can keep the last ones.
const stretch_size = 150

view Branches() {
  live in_view = viewport.camera.seats_in_view(viewport.frame)
  live first = F64(@in_view.0 / stretch_size * stretch_size)
  live end = F64(@in_view.1.ceil_div(stretch_size) * stretch_size)
  live nearby = @branches.filter(branch => branch.shows_between(@first, @end))

  <path class="branch stray" d={curves(@nearby.filter(branch => branch.strays))}/>
  <path class="branch weddings" d={weddings(@first, @end)}/>
  for generation in 1..generation_count {
    <Row
      generation={generation}
      row={@nearby.filter(branch => branch.generation == generation and not branch.strays)}
    />
  }
}

// Branches thin out from the founders down, and the twigs thin further when they're packed close.
view Row(generation: Int, row: List<Branch>) {
  live width =
    max(6.4 - 0.9 * F64(generation), (viewport.camera.scale / 8.0).clamp(0.7, 2.2)).round_to(1)

  <g stroke-width={@width}>
    for shade in 0..lens.legend(lens.lens).size {
      <path
        class="branch {lens.lens.name}-{shade}"
        d={curves(row.filter(branch => lens.shade_of(branch.child) == shade))}
      />
    }
  </g>
}

view Route(tie: Tie) {
  live children = tie.up[..tie.up.size - 1] + tie.down[..tie.down.size - 1]
  live path = curves(@children.filter_map(child => chart.branch_to(party.reunion, child)))

  <path class="route-edge" d={@path}/>
  <path class="route" d={@path}/>
}

// A guest whose face is shown has a glow instead of a dot, which would cover their nose.
view Marks(shown: List<Household>) {
  live with_faces = Set.of(shown.flat_map(household => household.members))
  live faceless = hand.marked.filter(id => not @with_faces.has(id))
  live dots = @faceless
    .map(id => "M{chart.position(party.reunion, id)} {party.reunion.person(id).generation}v.001")
    .join("")

  <path class="mark-edges" d={@dots}/>
  <path class="marks" d={@dots}/>
}

fn weddings(first: F64, end: F64) -> Text {
  var path = ""
  for household in party.households {
    width = F64(household.members.size - 1)
    if width == 0.0 or not first - 2.0 <= household.center <= end + 2.0 { continue }
    path.add("M{household.center - width / 2.0} {household.generation}h{width}")
  }

  path
}

fn curves(row: [Branch]) -> Text {
  var path = ""
  for branch in row {
    across = branch.to - branch.from
    path.add("M{branch.from} {branch.generation - 1}c0 .7 {across} .3 {across} 1")
  }

  path
}

// From far off, a couple's seats are closer than their faces can be, so the faces spread out.
view Faces(household: Household, on.press: Id) {
  live spacing = max(viewport.camera.scale, @pitch)
  live reach = @spacing * F64(household.members.size - 1) / 2.0
  live y = row_y(household.generation)

  <g class="household" transform="translate({x_of(household.center)} {@y})">
    <path class="thread" d="M0 0V{@heads_y - @y}"/>
    <path class="marriage" d="M{-@reach} 0H{@reach}"/>
    for place, id in household.members key id {
      <g transform="translate({F64(place) * @spacing - @reach} 0)" on.pointerdown={on.press(id)}>
        <Face id={id}/>
      </g>
    }
  </g>
}

view Face(id: Id) {
  live person = party.reunion.person(id)
  live is_player = id == party.reunion.player

  <g
    class="relative"
    class.married-in={@person.parents is none and @person.generation > 0}
    class.player={@is_player}
    class.on-route={route.path.has(id)}
    class.chosen={talk.guest == id}
    data-tip={if not @is_player { "{@person.full_name()}, your {party.reunion.relation(id)}" }}
  >
    <g transform="scale({@face_size / 100.0})">
      if hand.marked.has(id) { <circle class="glow" r="66"/> }
      <Cameo person={@person}/>
      <circle class="ring" r="50"/>
    </g>
    if @has_names {
      <text y={@face_size / 2.0 + 11.0}>
        if @is_player { "You" } else { {@person.name} }
      </text>
    }
  </g>
}

pub view Legend() {
  <div class="legend">
    <div class="segmented" role="group" aria-label="Color the branches by">
      for choice in Lens.all {
        <button class="small" aria-pressed={choice == lens.lens} on.click={lens.choose(choice)}>
          {choice.label}
        </button>
      }
    </div>
    <p>
      {lens.lens.caption}
      for shade, name in lens.legend(lens.lens) key shade {
        <span class="{lens.lens.name}-{shade}">{name}</span>
      }
    </p>
  </div>
}
