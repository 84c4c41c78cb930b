import ./family { Family, Parents, Person }
import ./looks { Looks, Nose, Style }
import ./relatives { charted, closest_words, relatives_of }
import ./reunion { generate }
import ./sample { named, sample_family }

fn seen_by(player: Str) -> Reunion {
  family = sample_family()
  Reunion(family, named(family, player))
}

fn explains(guest: Str) -> Text {
  party = seen_by("Nell")
  explanation(party, party.tie(party.player, named(party.family, guest)))
}

expect explains("Otto") == "You're my granddaughter."
expect explains("Tess") == "Ada is your grandmother, and mine too."
expect explains("Zoe") == "Ada is your grandmother, and my great-grandmother."
expect explains("Wren") == "Otto is your grandfather, and mine too."
expect explains("May") == "I married Otto, your grandfather."
expect explains("Rosa") == "I married Ben. Ada is your grandmother, and Ben's mother."
expect explains("Abe") == "I married Tess. Ada is your grandmother, and Tess's too."

test "a guest names the closest tie, and the others are listed apart" {
  party = seen_by("Nell")
  pip = named(party.family, "Pip")
  expect greeting(party, pip).ends_with(" I'm your great-nephew.")
  expect other_relations(party, pip) == "Also your first cousin twice removed"
  expect other_relations(party, named(party.family, "Tess")) is none
  expect other_relations(party, named(party.family, "Max")) == "Also your first cousin once removed"
}

test "a nose is traced back only as far as it goes without a break" {
  var family = Family()
  noses: List<Nose> = [:roman, :button, :roman, :roman, :roman]
  for generation, nose in noses {
    if generation > 0 {
      _ = family.add(Person {
        name: "Sam",
        sex: :male,
        generation: generation - 1,
        looks: Looks { nose: :long },
      })
    }

    parents: Parents? = if generation == 0 {
      none
    } else {
      Parents { mother: family.size() - 2, father: family.size() - 1 }
    }

    _ = family.add(Person {
      name: "Ada {generation}",
      sex: :female,
      parents,
      generation,
      looks: Looks { nose },
      style: Style { has_glasses: true },
    })
  }

  expect looks_in_words(Reunion(family, 0), 8)
    == "In blue, with glasses. Has straight white hair and a Roman nose, from her grandmother Ada 2."
}

test "in a whole family, each guest gives the closest relation, and lists all the rest" {
  party = generate(each(22, 74))
  for guest, model in relatives_of(party.family, party.player) {
    if guest == party.player { continue }
    said = greeting(party, guest)
    closest = closest_words(model).first_where(term => said.ends_with(" I'm your {term}."))
      else panic("{said} isn't the closest")

    var listed: List<Text> = [closest]
    if other_relations(party, guest) is some(others) {
      for phrase in (others.strip_prefix("Also your ") else others).split_text(", and your ") {
        term = phrase.strip_suffix(" by another line") else phrase
        expect listed.has(term) == (term != phrase)
        listed.push(term)
      }
    }

    expect listed.sorted() == model.map(relation => relation.words).sorted()
  }
}

test "in a whole family, a guest says truly what the shared ancestor is to each of them" {
  party = generate(76)
  for guest in 0..party.size() {
    tie = party.tie(party.player, guest)
    (up, down) = (tie.up.size - 1, tie.down.size - 1)
    if up == 0 or down == 0 { continue }

    ancestor = party.person(tie.up[up])
    (yours, theirs) = (charted(up, 0, ancestor.sex), charted(down, 0, ancestor.sex))
    kin = party.person(tie.down[0]).name
    expected = match (tie.down[0] == guest, up == down) {
      (true, true) => "{ancestor.name} is your {yours}, and mine too."
      (true, false) => "{ancestor.name} is your {yours}, and my {theirs}."
      (false, true) => "I married {kin}. {ancestor.name} is your {yours}, and {kin}'s too."
      (false, false) => "I married {kin}. {ancestor.name} is your {yours}, and {kin}'s {theirs}."
    }

    expect explanation(party, tie) == expected
  }
}

fn way(from: Str, to: Str) -> Text {
  party = seen_by("Nell")
  spelled_out(party, party.tie(named(party.family, from), named(party.family, to)))
}

test way {
  "Zoe", "Wren" => "From Zoe: up 3 generations, down 2 generations."
  "Eve", "Ada"  => "From Eve: up 3 generations."
  "Ada", "Lou"  => "From Ada: down 2 generations, to a wife."
  "Sam", "Abe"  => "From Sam: to his wife, up 1 generation, down 2 generations, to a husband."
  "Ada", "Wren" => "From Ada: to her former husband, down 2 generations."
  "Wren", "Ada" => "From Wren: up 2 generations, to a former wife."
}

// Everyone whom one part of a hint leads to, going by its words and the records alone.
fn follow(family: Family, starts: [Id], part: Str) -> List<Id> {
  words = part.split(' ').list()
  if words[0] == "to" {
    return starts.flat_map(id => family.spouses[id].filter(spouse => {
      has_ended = family.spouses[id].last() != spouse or family.spouses[spouse].last() != id
      words.has("former") == has_ended
        and words.has("wife") == (family.people[spouse].sex == :female)
    }))
  }

  var reached: List<Id> = starts
  for _ in 0..(words[1].to_int() else panic("{part} has no number")) {
    reached = family.ids().filter(next => reached.any(id => if words[0] == "up" {
      family.is_parent(next, id)
    } else {
      family.is_parent(id, next)
    }))
  }

  reached
}

test "following a note's spelled-out hint through the records leads to its reader" {
  set_time_limit(2m)
  party = generate(each(1, 22, 74))
  for number in 0..24 {
    note = notes.note(party, number) else panic("there's no note")
    said = spelled_out(party, note.tie)
      .replace("From {party.person(note.writer).name}: ", "")
      .replace(".", "")
    var reached: List<Id> = [note.writer]
    for part in said.split_text(", ") { reached = follow(party.family, reached, part) }
    expect reached.has(note.reader)
  }
}

test "a wrong guest says what they are to the writer, or if they have the relation, what they miss" {
  set_time_limit(2m)
  party = generate(each(2, 22))
  for number in 0..6 {
    note = notes.note(party, number) else panic("there's no note")
    (writer, term) = (party.person(note.writer), party.term(note.writer, note.reader))
    ending = "and that's for {if writer.sex == :male { "his" } else { "her" }} {term}."
    for guest, model in relatives_of(party.family, note.writer) {
      if [note.reader, note.writer, party.player].has(guest) { continue }
      said = note_refusal(party, guest, note)
      if model.any(relation => relation.words == term) {
        missed = note.description.clues[1..].first_where(clue => not clues.fits(party, guest, clue))
          else panic("a second guest fits the note")
        expect said == "Close, but that's for someone who {clues.words(missed)}."
      } else {
        expect closest_words(model).any(words => said == "I'm {writer.name}'s {words}, {ending}")
      }
    }
  }
}
