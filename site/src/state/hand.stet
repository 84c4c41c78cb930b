// The player has one job in hand: a note if she has picked one up, and otherwise her errand. Only
// this file chooses between the two.
import ../rules/errands { Dish }
import ../rules/family { Id }
import ../rules/notes { Note }
import ./meal
import ./post
import ./talk { Reply }

pub type Job = errand | note(Note)

pub live job: Job = if post.note is some(note) { :note(note) } else { :errand }

pub type Load = dish(Dish) | note

// What's on her tray, which is empty once the job is done.
pub live load: Load? = match @job {
  :errand => if meal.progress.is_delivered() { none } else { Load.dish(meal.errand.dish) }
  :note(_) => if post.trip.is_delivered { none } else { Load.note }
}

// What she could hand to this guest. A note can't go back to its writer.
pub fn load_for(guest: Id) -> Load? {
  if @job is :note(_) and not post.can_offer(guest) { none } else { @load }
}

pub fn reply_of(guest: Id) -> Reply {
  match @job {
    :errand => meal.reply_of(guest)
    :note(note) => post.reply_of(guest, note)
  }
}

// Notes are private.
pub fn ask_the_way() {
  if @job is :errand { meal.ask_the_way() }
}

pub fn hand_over() {
  if @job is :note(_) { return post.hand_over() }

  // A note that was in hand when the errands started afresh mustn't come back with its dish.
  post.put_down()
  meal.hand_over()
}

// The guests who are marked on the tree and the table.
pub live marked: List<Id> = match @job {
  :errand => if meal.is_marking { meal.errand.description.candidates() } else { [] }
  :note(note) => if post.is_marking { note.description.candidates() } else { [] }
}
