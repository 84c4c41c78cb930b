// Whoever takes a dish writes a note to a relative, its reader.
import random
import ./clues { Clue, each_rules_somebody_out, fits_all }
import ./errands
import ./family { Id }
import ./kinship { Tie, is_tie }
import ./reunion { Reunion }

pub data Note {
  writer: Id,
  reader: Id,
  tie: Tie,
  // The first is the relation, which counts from the writer.
  clues: List<Clue>,
  // For each clue, the guests who fit it and all those before it.
  fitting: List<List<Id>>,
}

// A note has its errand's number. There's none if nobody is the right distance from the writer.
pub fn note(reunion: Reunion, number: Size) -> Note? {
  claim if result is some(found) {
    found.writer == errands.errand(reunion, number).target
      and may_read(reunion, found.writer, found.reader, steps_for(number))
      and describes_just_its_reader(reunion, found)
  }

  claim (result is not none) == has_note(reunion, number)

  // Neither of these can be offered a note, so it could never be delivered.
  claim if result is some(found) {
    found.reader != reunion.player and found.reader != found.writer
  }

  claim if result is some(found) {
    is_tie(reunion.family, found.writer, found.reader, found.tie)
      and found.tie.steps() == steps_for(number)
  }

  writer = errands.errand(reunion, number).target
  reader = try choose_reader(reunion, writer, steps_for(number))
  outlook = reunion.seen_by(writer)

  // The errands have the streams above 0.
  var rng = random.stream(reunion.seed, -1 - number)
  list = clues.describe(outlook, reader, errands.details(outlook, reader, edit rng))
  Note {
    writer,
    reader,
    tie: reunion.tie(writer, reader),
    clues: list,
    fitting: clues.narrowing(outlook, list),
  }
}

// This is far quicker than writing the note.
pub fn has_note(reunion: Reunion, number: Size) -> Bool {
  writer = errands.errand(reunion, number).target
  reunion.family.ids().any(guest => may_read(reunion, writer, guest, steps_for(number)))
}

spec fn describes_just_its_reader(reunion: Reunion, found: Note) -> Bool {
  outlook = reunion.seen_by(found.writer)
  each_rules_somebody_out(outlook, found.clues) and every guest in 0..reunion.size() {
    fits_all(outlook, guest, found.clues) == (guest == found.reader)
  }
}

fn steps_for(number: Size) -> Int { 4 + number % 3 }

fn may_read(reunion: Reunion, writer: Id, guest: Id, steps: Int) -> Bool {
  guest != reunion.player and reunion.tie(writer, guest).steps() == steps
}

fn choose_reader(reunion: Reunion, writer: Id, steps: Int) -> Id? {
  claim if result is some(reader) {
    reader < reunion.size() and may_read(reunion, writer, reader, steps)
  }

  claim every guest in 0..reunion.size() {
    if may_read(reunion, writer, guest, steps) {
      result is some(reader)
        and reunion.tie(writer, reader).marriages() <= reunion.tie(writer, guest).marriages()
    }
  }

  guests = reunion.seating.guest_at.filter(guest => may_read(reunion, writer, guest, steps))
  fewest = try guests.map(guest => reunion.tie(writer, guest).marriages()).min()
  counted = guests.filter(guest => reunion.tie(writer, guest).marriages() == fewest)

  // Seats and positions both count from 0 here, which ends where counting both from 1 would.
  counted[reunion.seat(writer) % counted.size]
}
