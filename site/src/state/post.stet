// The note in hand. Notes have a save of their own, so nothing that's done with one, in this tab or
// another, writes over an errand.
import json { Json }
import storage
import ../rules/family { Id }
import ../rules/notes { Note }
import ../rules/satchel { Satchel, Trip }
import ../rules/speech
import ./landmarks { Landmark }
import ./meal
import ./party
import ./talk { Reply }
import ./wording

data SavedNotes { by_seed: Map<Int, Satchel> = Map() }
SavedNotes is Json

live store = storage.slot("notes", SavedNotes {})

pub live satchel = @store.value.by_seed.get(party.seed) else Satchel()

// If the errands have had to start afresh, the saved note may not have been written yet.
pub live number: Size? = if @satchel.in_hand is some(held) and held < meal.progress.earned.size {
  held
} else {
  none
}

pub live note: Note? = if @number is some(number) {
  notes.note(party.reunion, number, wording.colors)
} else {
  none
}

pub live trip = if @number is some(number) { @satchel.trip(number) } else { Trip() }

// Another tab may have put the note down or picked up another, which a press in this one wasn't
// meant for.
fn change(step: pure fn(edit Satchel)) {
  seed = party.seed
  seen = @satchel.in_hand else return
  @store.change(saved => {
    edit latest = saved.by_seed.get_or_insert(seed, Satchel())
    if latest.in_hand == seen { step(edit latest) }
  })
}

pub fn pick_up(errand: Size) {
  seed = party.seed
  @store.change(saved => saved.by_seed.get_or_insert(seed, Satchel()).pick_up(errand))
  Landmark.card.focus()
}

pub fn put_down() { change(it => it.put_down()) }

pub fn can_offer(guest: Id) -> Bool {
  @note is some(note) and guest != note.writer and not @trip.is_delivered
}

pub fn hand_over() {
  guest = talk.guest else return
  held = copy (@note else return)
  if not can_offer(guest) { return }
  change(it => it.offer(guest, held.writer, held.reader))
  if guest == held.reader { talk.show_on_tree(held.tie.path()) }
}

pub fn spell_out() { change(it => it.use_hint(:spell_out)) }

pub live is_marking = @trip.marks == :shown and not @trip.is_delivered

pub fn toggle_marks() {
  held = copy (@note else return)
  if @is_marking {
    change(it => it.use_hint(:clear_marks))
  } else {
    change(it => it.use_hint(:mark))
    talk.show_on_tree(held.description.candidates() + [held.writer])
  }
}

pub fn reply_of(guest: Id, held: Note) -> Reply {
  if @trip.is_delivered and guest == held.reader {
    thanks = speech.note_thanks(party.reunion, held)
    return Reply { call: thanks, words: thanks }
  }

  if can_offer(guest) and @trip.refused.has(guest) and guest != held.reader {
    return talk.refusal(speech.note_refusal(party.reunion, guest, held))
  }

  talk.greeting_of(guest)
}
