// The card that says what to carry, and to whom. A note in hand takes the errand's place on it.
import ../rules/clues { Description }
import ../rules/errands { Dish }
import ../rules/notes { Note }
import ../rules/speech
import ../rules/terms
import ../state/dialogs
import ../state/hand
import ../state/landmarks { Landmark }
import ../state/meal
import ../state/party
import ../state/post
import ../state/talk
import ./dishes { DishIcon, NoteIcon }
import ./lineage { Chain }
import ./more_details { MoreDetails }

pub view ErrandCard() {
  match hand.job {
    :errand => <Errand/>
    :note(note) => <NoteInHand note={note} key={note.number}/>
  }
}

view Errand() {
  live number = meal.progress.errand + 1
  live is_delivered = meal.progress.is_delivered()

  <section id={Landmark.card.id} class="errand" class.delivered={@is_delivered} aria-label="Errand">
    <header>
      <p class="number">
        "Errand {@number}"
        if @number <= Dish.all.size { " of {Dish.all.size}" }
      </p>
      <Stars count={meal.progress.stars()}/>
    </header>
    <div class="order" aria-live="polite">
      <DishIcon dish={meal.errand.dish}/>
      if @is_delivered { <Delivered/> } else { <Order/> }
    </div>
    if @is_delivered {
      <WhatNext/>
    } else {
      <Details description={meal.errand.description}/>
    }
  </section>
}

view Order() {
  live count = meal.errand.description.candidates().size

  <div>
    <h2>
      "Take the {meal.errand.dish.name} to your "
      if meal.errand.description.clues[0] is :relation(term) { <b>{term}</b> }
    </h2>
    <p class="count">
      <span>
        if @count == 1 { "You have just one." } else { "You have {@count}." }
      </span>
      <button class="link" on.click={meal.toggle_marks()}>
        if meal.is_marking { "Clear the marks" } else { "Mark them on the tree" }
      </button>
    </p>
  </div>
}

// Beside each detail is the number of guests who still fit, which ends at one.
view Details(description: Description) {
  (list, fitting) = (description.clues, description.fitting)

  if list.size == 1 { return }
  <div id={Landmark.details.id} class="details" tabindex="-1">
    <p id={Landmark.details_start.id}>"It's the one who"</p>
    <ol>
      for i in 1..list.size {
        <li id={if i == list.size - 1 { Landmark.details_end.id } else { none }}>
          "{clues.words(list[i])} "
          <span data-tip="How many guests still fit">"{fitting[i].size} left"</span>
        </li>
      }
    </ol>
    <MoreDetails/>
  </div>
}

view Delivered() {
  live target = meal.errand.target

  <div>
    <h2>"Delivered!"</h2>
    <p>
      "{party.reunion.person(@target).full_name()}, your {party.reunion.relation(@target)}, "
      "has the {meal.errand.dish.name}."
    </p>
  </div>
}

view WhatNext() {
  live number = meal.progress.errand

  <DeliveredFooter>
    if notes.has_note(party.reunion, @number) and not post.satchel.trip(@number).is_delivered {
      <button on.click={post.pick_up(@number)}>
        "Carry {party.reunion.person(meal.errand.target).name}'s note"
      </button>
    }

    if meal.is_meal_over {
      <button class="primary onward" autofocus on.click={dialogs.open(:toast)}>
        "Stand for the toast"
      </button>
    } else {
      <button class="primary onward" autofocus on.click={meal.take_next_errand()}>
        "Next errand"
      </button>
    }
  </DeliveredFooter>
}

// Its main button takes the focus, which scrolls only that into view. So this shows the whole card,
// or if there's no room, as much of it as leaves the buttons in view.
view DeliveredFooter(children: view()) {
  task show_card {
    Landmark.card.scroll_into_view()
    Landmark.card_footer.scroll_into_view()
  }

  <footer id={Landmark.card_footer.id}>children()</footer>
}

view NoteInHand(note: Note) {
  live is_delivered = post.trip.is_delivered

  <section
    id={Landmark.card.id}
    class="errand note"
    class.delivered={@is_delivered}
    aria-label="Note"
    tabindex="-1"
  >
    <header>
      <p class="number">"Note {note.number + 1}"</p>
      if not @is_delivered {
        <button class="link" on.click={return_to_errand()}>"Put it down"</button>
      }
      <NoteStars count={post.trip.stars()}/>
    </header>
    <div class="order" aria-live="polite">
      <NoteIcon/>
      if @is_delivered { <NoteDelivered note={note}/> } else { <Address note={note}/> }
    </div>
    if @is_delivered {
      <Chain tie={note.tie} label="From writer to reader"/>
      <DeliveredFooter>
        <button class="primary" autofocus on.click={return_to_errand()}>
          "Back to the errand"
        </button>
      </DeliveredFooter>
    } else {
      <Leads note={note}/>
    }
  </section>
}

fn return_to_errand() {
  post.put_down()
  Landmark.card.scroll_into_view()
}

view Address(note: Note) {
  live writer = party.reunion.person(note.writer)

  <h2>
    "Take "
    <button class="link" on.click={talk.walk_to(note.writer)}>{@writer.full_name()}</button>
    "'s note to {terms.her_or_his(@writer.sex)} "
    if note.description.clues[0] is :relation(term) { <b>{term}</b> }
  </h2>
}

view Leads(note: Note) {
  live count = note.description.candidates().size
  live they = terms.by_sex(party.reunion.person(note.writer).sex, "She", "He")

  <p class="count">
    <span>
      if @count == 1 { "{@they} has just one." } else { "{@they} has {@count}." }
    </span>
    if not post.trip.is_spelled_out {
      <Hint is_paid_for={false} on.press={spell_out()}>"Spell it out"</Hint>
    }

    <Hint is_paid_for={post.trip.marks != :unused} on.press={post.toggle_marks()}>
      if post.is_marking { "Clear the marks" } else { "Mark them on the tree" }
    </Hint>
  </p>
  <Details description={note.description}/>
  if post.trip.is_spelled_out {
    <p id={Landmark.spelled_out.id} class="spelled-out" tabindex="-1">
      {speech.spelled_out(party.reunion, note.tie)}
    </p>
  }
}

fn spell_out() {
  post.spell_out()
  Landmark.spelled_out.focus()
}

// An errand's marks are free, so a hint shows its price.
view Hint(is_paid_for: Bool, on.press, children: view()) {
  <button
    class="link"
    class.costly={not is_paid_for}
    aria-description={if not is_paid_for { "Costs a star" }}
    on.click={on.press()}
  >
    children()
  </button>
}

view NoteDelivered(note: Note) {
  <div>
    <h2>"Delivered!"</h2>
    <p>
      "{party.reunion.person(note.reader).full_name()}, {party.reunion.person(note.writer).name}'s "
      "{terms.term(party.reunion.family, note.tie)}, has the note."
    </p>
  </div>
}

pub view NoteStars(count: Int) {
  <Stars count={count} tip="Each wrong guest costs a star, and so does each hint."/>
}

pub view Stars(
  count: Int,
  tip: Str = "Each wrong guest costs a star, and so does every second question.",
) {
  <span class="stars" role="img" aria-label="{count} of 3 stars" data-tip={tip}>
    // They differ in shape, since a theme may make them all one color.
    for star in 1..=3 {
      if star <= count { <span>"★"</span> } else { <span class="lost">"☆"</span> }
    }
  </span>
}
