// The end of the meal, when the family raises a glass to the player.
import ../rules/errands { Dish }
import ../state/landmarks { Landmark }
import ../state/meal
import ../state/party
import ./dialog_frame { Frame }
import ./dishes { DishIcon }
import ./face { Avatar }
import ./stars { DishStars }

pub view FinalToast() {
  live earned = meal.progress.earned
  live total = @earned.sum(stars => Int(stars))

  // The focus starts on the last button, and would scroll the total out of a small window.
  task open_at_top { Landmark.toast.scroll_to_top() }

  <Frame dialog={:toast} id={Landmark.toast.id} class="final-toast" aria-label="A toast">
    <h2>"A toast to {party.reunion.person(party.reunion.player).name}!"</h2>
    <p class="total">
      "{party.reunion.size().with_commas()} glasses are raised. You earned {@total} of {3 * Dish.all.size} stars."
    </p>
    <ol>
      for number, stars in @earned key number { <ServedDish number={number} stars={stars}/> }
    </ol>
    <footer>
      <button
        on.click={
          meal.take_next_errand()
          party.meet_another_family()
        }
      >
        "Meet another family"
      </button>
      <button class="primary" autofocus on.click={meal.take_next_errand()}>"Serve seconds"</button>
    </footer>
  </Frame>
}

view ServedDish(number: Size, stars: Int) {
  live target = errands.target_of(party.reunion, number)
  live guest = party.reunion.person(@target)

  <li>
    <div class="picture"><Avatar person={@guest}/><DishIcon dish={errands.dish_for(number)}/></div>
    <b>{@guest.full_name()}</b>
    <small>{party.reunion.relation(@target)}</small>
    <DishStars count={stars}/>
  </li>
}
