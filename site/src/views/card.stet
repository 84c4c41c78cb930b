// The parts of the card that says what to carry, and to whom. An errand and a note each fill it in.
import ../rules/clues { Description }
import ../rules/family { Id }
import ../state/landmarks { Landmark }
import ../state/party
import ./more_details { MoreDetails }

pub view Card(is_delivered: Bool, children: view(), ...section) {
  <section id={Landmark.card.id} class="errand" class.delivered={is_delivered} ...>
    children()
  </section>
}

pub view CardHeader(title: Str, children: view()) {
  <header><p class="number">{title}</p>children()</header>
}

// The picture of what she carries, and the words beside it. A screen reader says them as they
// change.
pub view Headline(children: view()) { <div class="order" aria-live="polite">children()</div> }

// The children are the words that lead up to the relation.
pub view Instruction(description: Description, children: view()) {
  <h2>
    children()
    if description.clues[0] is :relation(term) { <b>{term}</b> }
  </h2>
}

// How many guests have the relation, as in "You have 9", and then the buttons that help to find
// them.
pub view Count(description: Description, opening: Str, children: view()) {
  live count = description.candidates().size

  <p class="count">
    <span>
      if @count == 1 { "{opening} just one." } else { "{opening} {@count}." }
    </span>
    children()
  </p>
}

// Beside each detail is the number of guests who still fit, which ends at one.
pub view Details(description: Description) {
  live last = description.clues.size - 1

  if @last == 0 { return }
  <div id={Landmark.details.id} class="details" tabindex="-1">
    <p id={Landmark.details_start.id}>"It's the one who"</p>
    <ol>
      for i in 1..=@last {
        <li id={if i == @last { Landmark.details_end.id } else { none }}>
          "{clues.words(description.clues[i])} "
          <span data-tip="How many guests still fit">"{description.fitting[i].size} left"</span>
        </li>
      }
    </ol>
    <MoreDetails/>
  </div>
}

// `relation` says whose it is too, as in "your first cousin".
pub view Delivered(guest: Id, relation: Str, thing: Str) {
  <div>
    <h2>"Delivered!"</h2>
    <p>"{party.reunion.person(guest).full_name()}, {relation}, has the {thing}."</p>
  </div>
}

// Its main button takes the focus, which scrolls only that into view. So this shows the whole card,
// or if there's no room, as much of it as leaves the buttons in view.
pub view DeliveredFooter(children: view()) {
  task show_card {
    Landmark.card.scroll_into_view()
    Landmark.card_footer.scroll_into_view()
  }

  <footer id={Landmark.card_footer.id}>children()</footer>
}
