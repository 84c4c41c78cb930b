// Every dish that has been delivered, and what has become of its note.
import fields
import extra/data_table
import ../rules/errands
import ../rules/notes
import ../state/dialogs
import ../state/meal
import ../state/party
import ../state/post
import ./dialog_frame { TitledFrame }
import ./dishes { DishIcon }
import ./stars { DishStars, NoteStars }

// The cells work out the rest, so a long meal costs no more than the page that's showing.
data Delivery { number: Size, stars: Int }
Delivery is fields.Fields

pub view NotesList() {
  live dishes = meal.progress.earned
  live earned = post.satchel.earned(@dishes.size)
  live deliveries =
    List.filled_by(@dishes.size, number => Delivery { number, stars: @dishes[number] })
  live columns = [
    data_table.column("dish", "Dish", sortable: false, has_data: false),
    data_table.column("guest", "Guest", sortable: false, has_data: false),
    data_table.column("stars", "Stars", sortable: false),
    data_table.column("note", "Note", sortable: false, has_data: false),
  ]
  live table = data_table.table(@deliveries, delivery => "{delivery.number}", @columns)

  <TitledFrame dialog={:notes} title="Your notes" class="notes-list">
    if @dishes.is_empty() {
      <p>
        "There's nothing to pick up yet. Whoever takes a dish will write a note for you to carry."
      </p>
    } else {
      <p class="total">
        "{@earned.size.with_noun("note", "notes")} delivered, for "
        "{@earned.sum().with_noun("star", "stars")}."
      </p>
      <data_table.Table table={@table} label="Dishes and their notes">
        view cell(delivery, field) { <Cell delivery={delivery} field={field}/> }
      </data_table.Table>
      if @table.page_count > 1 { <data_table.Footer table={@table}/> }
    }
  </TitledFrame>
}

view Cell(delivery: Delivery, field: Str) {
  live dish = errands.dish_for(delivery.number)

  match field {
    "dish" => <span class="dish-name">
      <DishIcon dish={@dish}/>"{delivery.number + 1}. {@dish.name}"
    </span>
    "guest" => {
      guest = errands.target_of(party.reunion, delivery.number)
      "{party.reunion.person(guest).full_name()}"
    }
    "stars" => <DishStars count={delivery.stars}/>
    else => <NoteStatus number={delivery.number}/>
  }
}

view NoteStatus(number: Size) {
  live trip = post.satchel.trip(number)

  if @trip.is_delivered {
    <NoteStars count={@trip.stars()}/>
  } else if not notes.has_note(party.reunion, number) {
    "No note"
  } else if post.number == number {
    "In hand"
  } else {
    <button
      class="small"
      on.click={
        dialogs.close(:notes)
        post.pick_up(number)
      }
    >
      "Pick up note {number + 1}"
    </button>
  }
}
