// The guest whom the player is talking to.
import ../rules/camera { Camera }
import ../rules/chart { position }
import ../rules/family { Id }
import ../rules/kinship { Tie }
import ../rules/speech
import ./landmarks { Landmark }
import ./party
import ./viewport

// An id means nothing in another family, so the seed is kept with it.
data Choice { seed: Int, guest: Id }

var choice: Choice? = none

// Whose place she last stopped at, which may be her own.
pub live greeted: Id? = if @choice is some(chosen) and chosen.seed == party.seed {
  chosen.guest
} else {
  none
}

// Greeting her own empty chair ends the conversation.
pub live guest: Id? = if @greeted == party.reunion.player { none } else { @greeted }

pub live tie: Tie? = @guest.map(id => party.reunion.tie(party.reunion.player, id))

pub fn greet(id: Id) { @choice = Choice { seed: party.seed, guest: id } }

// A guest has a short line for the bubble, a longer one for the card, and maybe someone to suggest.
pub data Reply { call: Text, words: Text, next: Id? = none }

pub fn greeting_of(id: Id) -> Reply {
  Reply {
    call: speech.greeting(party.reunion, id),
    words: speech.explanation(party.reunion, party.reunion.tie(party.reunion.player, id)),
  }
}

pub fn refusal(words: Text) -> Reply { Reply { call: "That's not for me!", words } }

// In a low window, the page may have been scrolled down past the faces.
pub fn walk_to(id: Id) {
  greet(id)
  Landmark.stage.scroll_into_view()
  viewport.fly_to(viewport.standing_at(party.reunion.seat(id)))
}

// Walks to a guest who was chosen from a list. The focus goes to their card, which puts a phone's
// keyboard away and frees the shortcuts. That scrolls the page, so it comes before the walk.
pub fn visit(id: Id) {
  Landmark.guest_card.focus()
  walk_to(id)
}

// Draws back until all these people show on the tree.
pub fn show_on_tree(people: [Id]) {
  positions = people.map(id => position(party.reunion, id))
  (left, right) = (positions.min() else return, positions.max() else return)
  viewport.fly_to(Camera.framing(left, right, viewport.frame))
}
