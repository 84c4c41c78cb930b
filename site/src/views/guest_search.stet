import widgets/combobox { Combobox }
import ../rules/family { Id }
import ../rules/search { find_guests }
import ../state/landmarks { Landmark }
import ../state/party
import ../state/talk
import ./face { Avatar }

pub view GuestSearch() {
  var typed = ""

  <Combobox
    id={Landmark.search.id}
    aria-label="Find a guest"
    placeholder="Find a guest"
    mode={:auto_highlight}
    no_options={
      if @typed.is_blank() {
        "Type a name or a seat number."
      } else {
        "Nobody here has that name or seat."
      }
    }
    text={@typed}
    options={find_guests(party.reunion, @typed)}
    on.input={@typed = value}
    on.pick={
      @typed = ""
      talk.visit(value)
    }
  >
    view row(guest) { <Match guest={guest}/> }
  </Combobox>
}

view Match(guest: Id) {
  live person = party.reunion.person(guest)

  <div class="match">
    <Avatar person={@person}/>
    <div>
      <b>{@person.full_name()}</b>
      <small>
        if guest == party.reunion.player { "you" } else { "your {party.reunion.relation(guest)}" }
      </small>
    </div>
  </div>
}
