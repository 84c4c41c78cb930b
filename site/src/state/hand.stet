// The player has one thing in hand: a note if she has picked one up, and otherwise her errand.
import ../rules/family { Id }
import ./meal
import ./post
import ./talk { Reply }

pub live has_note = post.note is not none

pub fn reply_of(guest: Id) -> Reply {
  if post.note is some(note) { post.reply_of(guest, note) } else { meal.reply_of(guest) }
}

// Notes are private.
pub fn ask_the_way() {
  if not @has_note { meal.ask_the_way() }
}

pub fn hand_over() {
  if @has_note { return post.hand_over() }

  // A note that was in hand when the errands started afresh mustn't come back with its dish.
  post.put_down()
  meal.hand_over()
}

// The guests who are marked on the tree and the table.
pub live marked: List<Id> = if post.note is some(note) {
  if post.is_marking { note.description.candidates() } else { [] }
} else {
  if meal.is_marking { meal.errand.description.candidates() } else { [] }
}
