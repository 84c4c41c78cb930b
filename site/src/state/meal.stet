// The errand in hand. Each family's progress is saved in the browser.
import json { Json }
import storage
import ../rules/directions { directions }
import ../rules/errands
import ../rules/family { Id }
import ../rules/progress { Progress }
import ../rules/speech
import ./dialogs
import ./party
import ./talk { Reply }
import ./viewport
import ./wording

data Saved { by_seed: Map<Int, Progress> = Map() }
Saved is Json

live store = storage.slot("meals", Saved {})

pub live progress = @store.value.by_seed.get(party.seed) else Progress()
live number = @progress.errand
pub live errand = errands.errand(party.reunion, @number, wording.colors)

// Another tab may have moved on to a later errand, which a press in this one wasn't meant for.
fn change(step: pure fn(edit Progress)) {
  (seed, seen) = (party.seed, @number)
  @store.change(saved => {
    edit latest = saved.by_seed.get_or_insert(seed, Progress())
    if latest.errand == seen { step(edit latest) }
  })
}

// This follows from what's saved, so a guest who's visited again remembers what they were asked.
pub fn reply_of(guest: Id) -> Reply {
  if is_served(guest) {
    thanks = speech.thanks(@errand.dish)
    return Reply { call: thanks, words: thanks }
  }

  if not @progress.is_delivered() and @progress.asked.has(guest) and not @has_just_refused {
    way = directions(party.reunion, guest, @errand.target)
    return Reply { call: way.call, words: way.words, next: way.next }
  }

  if not @progress.is_delivered() and @progress.refused.has(guest) and guest != @errand.target {
    return talk.refusal(speech.refusal(party.reunion, guest, @errand))
  }

  talk.greeting_of(guest)
}

// A guest who has both given directions and refused the dish repeats the directions, unless that
// offer is the last thing that the player did.
var last_offered: Id? = none

live has_just_refused =
  @last_offered is some(guest) and talk.guest == guest and @progress.refused.has(guest)

pub fn is_served(guest: Id) -> Bool { @progress.is_delivered() and guest == @errand.target }

pub fn ask_the_way() {
  guest = talk.guest else return
  @last_offered = none
  change(it => it.ask(guest))
}

pub fn hand_over() {
  guest = talk.guest else return
  if @progress.is_delivered() { return }
  target = @errand.target
  @last_offered = guest
  change(it => it.offer(guest, target))

  // Only the camera moves, since a low window has to stay scrolled to "Next errand".
  if guest == target {
    viewport.fly_to(viewport.standing_at(party.reunion.seat(guest)))
  }
}

pub fn take_next_errand() {
  dialogs.close(:toast)
  change(it => it.take_next_errand())
}

// The marks go by the family's seed and the errand's number, so they outlast a change of wording.
var marking: (Int, Size)? = none
pub live is_marking = @marking == (party.seed, @number) and not @progress.is_delivered()

pub fn toggle_marks() {
  if @is_marking {
    @marking = none
  } else {
    @marking = (party.seed, @number)
    talk.show_on_tree(@errand.description.candidates() + [party.reunion.player])
  }
}

// When the last dish of the first round has arrived, the family makes a toast before it goes on.
pub live is_meal_over = @progress.is_delivered() and @progress.earned.size == errands.Dish.all.size
