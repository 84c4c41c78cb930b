// The card for the errand, and for what comes after it.
import ../rules/errands { Dish }
import ../rules/notes
import ../state/dialogs
import ../state/meal
import ../state/party
import ../state/post
import ./card {
  Card, CardHeader, Count, Delivered, DeliveredFooter, Details, Headline, Instruction,
}
import ./dishes { DishIcon }
import ./stars { DishStars }

pub view ErrandCard() {
  live number = meal.progress.errand + 1
  live out_of = if @number <= Dish.all.size { " of {Dish.all.size}" } else { "" }
  live is_delivered = meal.progress.is_delivered()

  <Card aria-label="Errand" is_delivered={@is_delivered}>
    <CardHeader title="Errand {@number}{@out_of}">
      <DishStars count={meal.progress.stars()}/>
    </CardHeader>
    <Headline>
      <DishIcon dish={meal.errand.dish}/>
      if @is_delivered {
        <Delivered
          guest={meal.errand.target}
          relation="your {party.reunion.relation(meal.errand.target)}"
          thing={meal.errand.dish.name}
        />
      } else {
        <Order/>
      }
    </Headline>
    if @is_delivered { <WhatNext/> } else { <Details description={meal.errand.description}/> }
  </Card>
}

view Order() {
  <div>
    <Instruction description={meal.errand.description}>
      "Take the {meal.errand.dish.name} to your "
    </Instruction>
    <Count description={meal.errand.description} opening="You have">
      <button class="link" on.click={meal.toggle_marks()}>
        if meal.is_marking { "Clear the marks" } else { "Mark them on the tree" }
      </button>
    </Count>
  </div>
}

view WhatNext() {
  live number = meal.progress.errand

  <DeliveredFooter>
    if notes.has_note(party.reunion, @number) and not post.satchel.trip(@number).is_delivered {
      <button on.click={post.pick_up(@number)}>
        "Carry {party.reunion.person(meal.errand.target).name}'s note"
      </button>
    }

    if meal.is_meal_over {
      <button class="primary onward" autofocus on.click={dialogs.open(:toast)}>
        "Stand for the toast"
      </button>
    } else {
      <button class="primary onward" autofocus on.click={meal.take_next_errand()}>
        "Next errand"
      </button>
    }
  </DeliveredFooter>
}
