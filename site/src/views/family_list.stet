// The close family of the guest whose card is showing, or else the player's own.
import widgets/dialog
import ../rules/close_family
import ../state/lookup
import ../state/party
import ../state/talk
import ./face { Avatar }

pub view FamilyList() {
  live id = talk.guest else party.reunion.player
  live person = party.reunion.person(@id)
  live title = if talk.guest is none { "Your family" } else { "{@person.full_name()}'s family" }

  <dialog.Dialog class="family-list" aria-label={@title} on.close={lookup.close()}>
    <header><h2>{@title}</h2><button on.click={lookup.close()}>"Close"</button></header>
    if @person.parents is none { <p>"No parents are recorded."</p> }
    <ul>
      for member in close_family.members(party.reunion, @id) {
        relative = party.reunion.person(member.id)
        <li class.player={member.id == party.reunion.player}>
          <button
            class="plain"
            on.click={
              lookup.close()
              talk.visit(member.id)
            }
          >
            <Avatar person={relative}/>
            <span>
              <b>{relative.full_name()}</b> " "
              <small>{member.term(party.reunion.family, @id)}</small>
            </span>
          </button>
        </li>
      }
    </ul>
  </dialog.Dialog>
}
