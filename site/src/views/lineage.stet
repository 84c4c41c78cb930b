// A tie, drawn as two lines that come down from the shared ancestors. Each column is a generation,
// so "once removed" shows as one line that's a face longer than the other.
import ../rules/family { Id, Line }
import ../rules/kinship { Tie }
import ../state/party
import ../state/talk
import ./face { Avatar }

pub view Lineage(tie: Tie) {
  live spouse: Id? = if tie.down[0] == tie.to { none } else { tie.to }
  live columns = max(tie.up.size - 1, tie.down.size - 1 + tie.marriages())

  <div class="lineage" role="group" aria-label="How you're related">
    <div class="ancestors">
      for id in tie.shared_ancestors(party.reunion.family) { <Relative id={id}/> }
    </div>
    <div class="lines" style.--columns="{@columns}">
      <Descent label="Your line" line={tie.up}/>
      if tie.down.size > 1 or @spouse is not none {
        <Descent label="Their line" line={tie.down} spouse={@spouse}/>
      }
    </div>
  </div>
}

// A tie from one guest to another, as a single row of faces.
pub view Chain(tie: Tie, label: Str) {
  live path = tie.path()

  <ol class="chain" aria-label={label} style.--columns="{@path.size}">
    for place, id in @path key id {
      <Step
        id={id}
        is_by_marriage={place > 0 and party.reunion.family.spouses[id].has(@path[place - 1])}
      />
    }
  </ol>
}

view Descent(label: Str, line: Line, spouse: Id? = none) {
  <ol aria-label={label}>
    for id in line[..line.size - 1].reversed() { <Step id={id}/> }
    if spouse is some(id) { <Step id={id} is_by_marriage={true}/> }
  </ol>
}

// The line to the face on the left is an element, so that a test can measure it.
view Step(id: Id, is_by_marriage: Bool = false) {
  <li class.by-marriage={is_by_marriage}><span class="join"></span><Relative id={id}/></li>
}

view Relative(id: Id) {
  live person = party.reunion.person(id)
  live is_player = id == party.reunion.player
  live about = if @is_player {
    "Back to your seat"
  } else {
    "{@person.full_name()}, your {party.reunion.relation(id)}"
  }

  <button
    class="plain"
    class.player={@is_player}
    class.chosen={talk.guest == id}
    aria-label={@about}
    data-tip={@about}
    on.click={talk.walk_to(id)}
  >
    <Avatar person={@person}/>
    if @is_player { "You" } else { {@person.name} }
  </button>
}
