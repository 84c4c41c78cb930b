import widgets/combobox { Combobox }
import ../rules/family { Id }
import ../rules/search { find_guests }
import ../state/party
import ../state/talk
import ./face { Avatar }

pub view GuestSearch() {
  var typed = ""

  // The focus leaves the field, which puts a phone's keyboard away and frees the shortcuts. That
  // scrolls the page, so it comes before the walk, which scrolls back to the faces.
  fn visit(guest: Id) {
    @typed = ""
    Window.focus("guest-card")
    talk.walk_to(guest)
  }

  <Combobox
    id="search"
    aria-label="Find a guest"
    placeholder="Find a guest"
    mode={:auto_highlight}
    no_options={
      if @typed.is_blank() {
        "Type a name or a seat number."
      } else {
        "Nobody here has that name or seat."
      }
    }
    text={@typed}
    options={find_guests(party.reunion, @typed)}
    on.input={@typed = value}
    on.pick={visit(value)}
  >
    view row(guest) { <Match guest={guest}/> }
  </Combobox>
}

view Match(guest: Id) {
  live person = party.reunion.person(guest)

  <div class="match">
    <Avatar person={@person}/>
    <div>
      <b>{@person.full_name()}</b>
      <small>
        if guest == party.reunion.player { "you" } else { "your {party.reunion.relation(guest)}" }
      </small>
    </div>
  </div>
}
