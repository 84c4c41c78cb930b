// The close family of the guest whose card is showing, or else the player's own.
import ../rules/close_family
import ../state/dialogs
import ../state/party
import ../state/talk
import ./dialog_frame { TitledFrame }
import ./face { Avatar }

pub view FamilyList() {
  live id = talk.guest else party.reunion.player
  live person = party.reunion.person(@id)
  live title = if talk.guest is none { "Your family" } else { "{@person.full_name()}'s family" }

  <TitledFrame dialog={:family} title={@title} class="family-list">
    if @person.parents is none { <p>"No parents are recorded."</p> }
    <ul>
      for member in close_family.members(party.reunion, @id) {
        relative = party.reunion.person(member.id)
        <li class.player={member.id == party.reunion.player}>
          <button
            class="plain"
            on.click={
              dialogs.close(:family)
              talk.visit(member.id)
            }
          >
            <Avatar person={relative}/>
            <span>
              <b>{relative.full_name()}</b> " "
              <small>{member.term(party.reunion.family, @id)}</small>
            </span>
          </button>
        </li>
      }
    </ul>
  </TitledFrame>
}
