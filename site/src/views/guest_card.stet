// The card below the table, which says who a guest is and shows how they're related.
import icons { Icon }
import ../rules/kinship { Tie }
import ../rules/speech
import ../state/dialogs
import ../state/hand
import ../state/landmarks { Landmark }
import ../state/party
import ../state/route
import ../state/talk
import ../state/viewport
import ./face { Avatar }
import ./lineage { Lineage }

pub view GuestCard() {
  <section id={Landmark.guest_card.id} class="guest-card" aria-label="Guest" tabindex="-1">
    if talk.tie is some(tie) { <Guest tie={tie}/> } else { <Welcome/> }
  </section>
}

view Welcome() {
  live player = party.reunion.person(party.reunion.player)

  <div class="welcome">
    <Avatar person={@player}/>
    <div>
      <h2>"You're {@player.full_name()}, and everyone here is family."</h2>
      <p><b>"Tap any guest,"</b> " and they'll tell you exactly how you're related."</p>
      <p><b>"Drag the table"</b> " to walk along it."</p>
      <p><b>"Zoom out"</b> " to lift the family tree above the plates."</p>
      <FamilyButton/>
    </div>
  </div>
}

view Guest(tie: Tie) {
  live id = tie.to
  live reply = hand.reply_of(@id)
  live others = speech.other_relations(party.reunion, @id)

  <div class="about">
    <div aria-live="polite">
      <h2>
        {party.reunion.person(@id).full_name()} <small>
          " seat {(party.reunion.seat(@id) + 1).with_commas()}"
        </small>
      </h2>
      <p class="relation">"Your {party.reunion.relation(@id)}"</p>
      if @others is some(others) {
        <p class="also">{others}</p>
      }
      <p class="said">
        <span class="reply">"“{@reply.words}”"</span>
        if @reply.next is some(next) {
          <button class="link" on.click={talk.walk_to(next)}>
            "Go to {party.reunion.person(next).name}"
          </button>
        }
      </p>
    </div>
    <div class="choices">
      match hand.load_for(@id) {
        some(:dish(dish)) => {
          <button on.click={hand.ask_the_way()}><Icon name={icons.signpost}/>"Ask the way"</button>
          <button class="primary" on.click={hand.hand_over()}>"Hand over the {dish.name}"</button>
        }
        some(:note) => <button class="primary" on.click={hand.hand_over()}>
          "Hand over the note"
        </button>
        none => {}
      }

      <FamilyButton/>
      <TreeButton/>
    </div>
  </div>
  <div class="descent">
    <Lineage tie={tie}/>
    <p class="looks">{speech.looks_in_words(party.reunion, @id)}</p>
  </div>
}

view FamilyButton() {
  <button on.click={dialogs.open(:family)}><Icon name={icons.users}/>"Family"</button>
}

view TreeButton() {
  <button class="ghost" on.click={route.switch_view()}>
    <Icon name={if viewport.is_at_table { icons.network } else { icons.footprints }}/>
    if viewport.is_at_table { "On the tree" } else { "Walk over" }
  </button>
}
