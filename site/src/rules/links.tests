// A link holds only a seed, and a save only stars, so what each seed leads to must never change.
// These are the families and errands that players already have. If one of these tests fails, undo
// the change to the random numbers, and don't record the new answer.
import fnv
import ./clues
import ./errands { errand }
import ./family { Id }
import ./notes { note }
import ./reunion { Reunion, generate }
import ./seating

fn checksum(lines: [Text]) -> u32 { fnv.hash_32(lines.join("\n")) }

// The fields are spelled out, so that a new one doesn't change the checksum.
fn record_of(party: Reunion, id: Id) -> Text {
  person = party.person(id)
  (looks, style) = (person.looks, person.style)
  parents = person.parents.map(it => "{it.mother} {it.father}") else "none"
  spouses = party.family.spouses[id].map(spouse => "{spouse}").join(" ")
  "{person.full_name()}, {person.sex.name}, {person.generation}, {parents}, {spouses}, "
    + "{looks.nose.name} {looks.hair_color.name} {looks.hair_texture.name} {looks.has_freckles}, "
    + "{looks.skin} {looks.face_width} {looks.chin} {looks.eye_gap} {looks.ears} {looks.nose_size}, "
    + "{style.outfit.name} {style.haircut.name} {style.has_glasses} {style.has_whiskers}, "
    + "{party.seat(id)}"
}

// The player, the number of guests, and a checksum of everyone's record and seat.
fn family_of(seed: Int) -> (Text, Int, u32) {
  party = generate(seed)
  records = party.family.ids().map(id => record_of(party, id))
  (party.person(party.player).full_name(), party.size(), checksum(records))
}

test family_of {
  0       => ("Elena Moss", 3016, 3249203740)
  1       => ("Jade Honey", 2997, 1122574237)
  19      => ("Robin Costa", 2989, 2240572049)
  42      => ("Paula Dubois", 3016, 856444187)
  999_999 => ("Cleo Vega", 2994, 1081158446)
}

fn errand_in_words(party: Reunion, number: Size) -> Text {
  job = errand(party, number)
  details = job.description.clues.map(clue => clues.words(clue)).join(", ")
  "{job.dish.name} for {party.person(job.target).full_name()}, who {details}"
}

// A checksum of the first five rounds of errands, and of a few that are much later.
fn errands_of(seed: Int) -> u32 {
  party = generate(seed)
  numbers = List.filled_by(40, number => number) + [100, 256, 1000, 65_536]
  checksum(numbers.map(number => errand_in_words(party, number)))
}

test errands_of {
  0       => 2327754424
  1       => 2995010867
  19      => 3448218563
  42      => 2903808030
  5935    => 1844502945
  137_353 => 3575761059
  999_999 => 1368408690
}

test "family 42 has the same errands as ever, before the toast and after it" {
  party = generate(42)
  expect errand_in_words(party, 0)
    == "bread for Dev Wong, who is your first cousin, is a man, has black hair, wears glasses"
  expect errand_in_words(party, 8)
    == "bread for Flora Drake, who is your third cousin twice removed's former wife, is wearing orange"
}

test "family 19325 keeps its first errand, though its branches have moved round the table" {
  party = generate(19_325)
  expect party.seating != seating.by_birth(party.family)
  expect errand(party, 0).target == 972
}

// A checksum of the first two rounds of notes, whose stars are saved too.
fn notes_of(seed: Int) -> u32 {
  party = generate(seed)
  checksum(List.filled_by(16, number => {
    found = note(party, number) else panic("there's no note")
    details = found.description.clues.map(clue => clues.words(clue)).join(", ")
    "{found.writer} to {found.reader}: {details}"
  }))
}

test notes_of {
  1  => 3413723325
  42 => 2604257967
}
