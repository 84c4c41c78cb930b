// The card for the note in hand, which takes the errand's place.
import ../rules/notes { Note }
import ../rules/speech
import ../rules/terms
import ../state/landmarks { Landmark }
import ../state/party
import ../state/post
import ../state/talk
import ./card {
  Card, CardHeader, Count, Delivered, DeliveredFooter, Details, Headline, Instruction,
}
import ./dishes { NoteIcon }
import ./lineage { Chain }
import ./stars { NoteStars }

pub view NoteCard(note: Note) {
  live is_delivered = post.trip.is_delivered

  <Card class="note" aria-label="Note" tabindex="-1" is_delivered={@is_delivered}>
    <CardHeader title="Note {note.number + 1}">
      if not @is_delivered {
        <button class="link put-down" on.click={return_to_errand()}>"Put it down"</button>
      }
      <NoteStars count={post.trip.stars()}/>
    </CardHeader>
    <Headline>
      <NoteIcon/>
      if @is_delivered {
        <Delivered
          guest={note.reader}
          relation="{party.reunion.person(note.writer).name}'s {terms.term(party.reunion.family, note.tie)}"
          thing="note"
        />
      } else {
        <Address note={note}/>
      }
    </Headline>
    if @is_delivered {
      <Chain tie={note.tie} label="From writer to reader"/>
      <DeliveredFooter>
        <button class="primary" autofocus on.click={return_to_errand()}>
          "Back to the errand"
        </button>
      </DeliveredFooter>
    } else {
      <Leads note={note}/>
    }
  </Card>
}

fn return_to_errand() {
  post.put_down()
  Landmark.card.scroll_into_view()
}

view Address(note: Note) {
  live writer = party.reunion.person(note.writer)

  <Instruction description={note.description}>
    "Take "
    <button class="link writer" on.click={talk.walk_to(note.writer)}>{@writer.full_name()}</button>
    "'s note to {terms.her_or_his(@writer.sex)} "
  </Instruction>
}

view Leads(note: Note) {
  live opening = terms.by_sex(party.reunion.person(note.writer).sex, "She has", "He has")

  <Count description={note.description} opening={@opening}>
    if not post.trip.is_spelled_out {
      <Hint is_paid_for={false} on.press={spell_out()}>"Spell it out"</Hint>
    }

    <Hint is_paid_for={post.trip.marks != :unused} on.press={post.toggle_marks()}>
      if post.is_marking { "Clear the marks" } else { "Mark them on the tree" }
    </Hint>
  </Count>
  <Details description={note.description}/>
  if post.trip.is_spelled_out {
    <p id={Landmark.spelled_out.id} class="spelled-out" tabindex="-1">
      {speech.spelled_out(party.reunion, note.tie)}
    </p>
  }
}

fn spell_out() {
  post.spell_out()
  Landmark.spelled_out.focus()
}

// An errand's marks are free, so a hint shows its price.
view Hint(is_paid_for: Bool, on.press, children: view()) {
  <button
    class="link"
    class.costly={not is_paid_for}
    aria-description={if not is_paid_for { "Costs a star" }}
    on.click={on.press()}
  >
    children()
  </button>
}
