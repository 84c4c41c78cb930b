// Whoever takes a dish writes a note to a relative, its reader.
import random
import ./clues { Colors, Description, describes_just, has_no_colors }
import ./errands
import ./family { Id }
import ./kinship { Tie, is_tie }
import ./reunion { Reunion }

// A note has its errand's number, and its description's relation counts from the writer.
pub data Note { number: Size, writer: Id, reader: Id, tie: Tie, description: Description }

// There's no note if nobody is the right distance from the writer.
pub fn note(reunion: Reunion, number: Size, colors: Colors = :included) -> Note? {
  claim if result is some(found) {
    any outlook: Reunion {
      is_seen_by(reunion, found.writer, outlook)
        and describes_just(outlook, found.reader, found.description)
    }
  }

  claim if result is some(found) {
    is_shortest(reunion, found.writer, found.reader, found.tie)
      and found.tie.steps() == 4 + number % 3
  }

  // Neither of these can be offered a note, so it could never be delivered.
  claim if result is some(found) {
    found.reader < reunion.size()
      and found.reader != reunion.player
      and found.reader != found.writer
  }

  claim if result is some(found) and colors == :left_out { has_no_colors(found.description.clues) }

  writer = errands.target_of(reunion, number)
  tie = try tie_to_reader(reunion, writer, steps_for(number))

  // The writer is no steps from themselves, and so can't be the reader.
  prove is_tie(reunion.family, writer, writer, Tie {
    from: writer,
    up: [writer],
    down: [writer],
    to: writer,
  })

  address(reunion.seen_by(writer), tie, number, colors)
}

pub proof fn colors_change_no_reader(reunion: Reunion, number: Size) {
  claim if note(reunion, number, :included) returns usual {
    if note(reunion, number, :left_out) returns plain {
      plain.map(it => (it.writer, it.reader)) == usual.map(it => (it.writer, it.reader))
    }
  }
}

// This is far quicker than writing the note.
pub fn has_note(reunion: Reunion, number: Size) -> Bool {
  writer = errands.target_of(reunion, number)
  reunion.family.ids()
    .any(guest => tie_of_length(reunion, writer, guest, steps_for(number)) is not none)
}

fn steps_for(number: Size) -> Int { 4 + number % 3 }

spec fn is_shortest(reunion: Reunion, from: Id, to: Id, tie: Tie) -> Bool {
  is_tie(reunion.family, from, to, tie) and every other: Tie {
    if is_tie(reunion.family, from, to, other) { tie.steps() <= other.steps() }
  }
}

spec fn may_be_followed(reunion: Reunion, writer: Id, tie: Tie, steps: Int) -> Bool {
  is_shortest(reunion, writer, tie.to, tie)
    and tie.steps() == steps
    and tie.to < reunion.size()
    and tie.to != reunion.player
}

// Returns the guest's closest tie to the writer, if that makes them a possible reader.
fn tie_of_length(reunion: Reunion, writer: Id, guest: Id, steps: Int) -> Tie? {
  require guest < reunion.size()
  claim if result is some(tie) { may_be_followed(reunion, writer, tie, steps) }

  closest = reunion.tie(writer, guest)
  if guest != reunion.player and closest.steps() == steps { closest } else { none }
}

fn tie_to_reader(reunion: Reunion, writer: Id, steps: Int) -> Tie? {
  claim if result is some(tie) { may_be_followed(reunion, writer, tie, steps) }

  var ties = List<Tie>()
  for guest in reunion.seating.guest_at {
    invariant every tie in ties { may_be_followed(reunion, writer, tie, steps) }

    if tie_of_length(reunion, writer, guest, steps) is some(tie) { ties.push(tie) }
  }

  fewest = (try ties.min_by(tie => tie.marriages())).marriages()
  counted = ties.filter(tie => tie.marriages() == fewest)

  // Seats and positions both count from 0 here, which ends where counting both from 1 would.
  counted[reunion.seat(writer) % counted.size]
}

spec fn is_seen_by(reunion: Reunion, writer: Id, outlook: Reunion) -> Bool {
  outlook.player == writer
    and identical(outlook.family, reunion.family)
    and identical(outlook.seating, reunion.seating)
}

// `outlook` is the reunion as the writer sees it.
fn address(outlook: Reunion, tie: Tie, number: Size, colors: Colors) -> Note {
  claim describes_just(outlook, result.reader, result.description)
  claim result.writer == tie.from and result.reader == tie.to and identical(result.tie, tie)
  claim if colors == :left_out { has_no_colors(result.description.clues) }

  // The errands have the streams above 0.
  var rng = random.stream(outlook.seed, -1 - number)
  description = clues.describe(outlook, tie.to, colors, edit rng)
  Note { number, writer: tie.from, reader: tie.to, tie, description }
}
