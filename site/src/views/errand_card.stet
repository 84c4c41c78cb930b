// The note that says what to carry, and to whom.
import ../rules/clues
import ../rules/errands { Dish }
import ../state/meal
import ../state/party
import ./dishes { DishIcon }
import ./more_details { MoreDetails }

pub view ErrandCard() {
  live number = meal.progress.errand + 1
  live is_delivered = meal.progress.is_delivered()

  <section id="errand" class="errand" class.delivered={@is_delivered} aria-label="Errand">
    <header>
      <p class="number">
        "Errand {@number}"
        if @number <= Dish.all.size { " of {Dish.all.size}" }
      </p>
      <Stars count={meal.progress.stars()}/>
    </header>
    <div class="order" aria-live="polite">
      <DishIcon dish={meal.errand.dish}/>
      if @is_delivered { <Delivered/> } else { <Order/> }
    </div>
    if meal.is_meal_over {
      <button class="primary" autofocus on.click={meal.stand_for_toast()}>
        "Stand for the toast"
      </button>
    } else if @is_delivered {
      <button class="primary" autofocus on.click={meal.take_next_errand()}>"Next errand"</button>
    } else if meal.errand.clues.size > 1 {
      <Details/>
    }
  </section>
}

view Order() {
  live count = meal.candidates.size

  <div>
    <h2>
      "Take the {meal.errand.dish.name} to your "
      if meal.errand.clues[0] is :relation(term) { <b>{term}</b> }
    </h2>
    <p class="count">
      <span>
        if @count == 1 { "You have just one." } else { "You have {@count}." }
      </span>
      <button class="link" on.click={meal.toggle_marks()}>
        if meal.is_marking { "Clear the marks" } else { "Mark them on the tree" }
      </button>
    </p>
  </div>
}

// Beside each detail is the number of guests who still fit, which ends at one.
view Details() {
  live list = meal.errand.clues

  <div id="details" class="details" tabindex="-1">
    <p id="details-start">"It's the one who"</p>
    <ol>
      for i in 1..@list.size {
        <li id={if i == @list.size - 1 { "details-end" } else { none }}>
          "{clues.words(@list[i])} "
          <span data-tip="How many guests still fit">
            "{clues.suspects(party.reunion, @list[..i + 1]).size} left"
          </span>
        </li>
      }
    </ol>
    <MoreDetails/>
  </div>
}

view Delivered() {
  live target = meal.errand.target

  <div>
    <h2>"Delivered!"</h2>
    <p>
      "{party.reunion.person(@target).full_name()}, your {party.reunion.relations[@target][0]}, "
      "has the {meal.errand.dish.name}."
    </p>
  </div>
}

pub view Stars(count: Int) {
  <span
    class="stars"
    role="img"
    aria-label="{count} of 3 stars"
    data-tip="Each wrong guest costs a star, and so does every second question."
  >
    for star in 1..=3 { <span class.lost={star > count}>"★"</span> }
  </span>
}
