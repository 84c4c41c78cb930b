import ./family { Person }
import ./relatives { Relation, relatives_of }
import ./reunion { generate }
import ./speech
import ./suspects { suspects }

test "an errand begins with the closest relation, and each detail narrows it, down to one guest" {
  party = generate(each(1..=4))
  colors = each(Colors.all)
  for number in 0..30 {
    job = errand(party, number, colors)
    expect job.target != party.player
    expect job.description.clues[0] == :relation(party.term(party.player, job.target))
    expect suspects(party, job.description.clues) == [job.target]

    counts = job.description.fitting.map(left => left.size)
    for i in 1..counts.size { expect counts[i] < counts[i - 1] }
  }
}

test "the gravy goes to a second cousin once removed" {
  party = generate(each(1..=4))
  gravy = errand(party, 1)
  expect gravy.dish == :gravy
    and gravy.description.clues[0] == :relation("second cousin once removed")
}

fn parents_of(party: Reunion, person: Person) -> List<Person> {
  parents = person.parents else return []
  [party.person(parents.mother), party.person(parents.father)]
}

// A plain model, which uses neither clues.stet nor the reunion's own list of relations: for each
// guest, every true thing that an errand could say of them.
fn truths_of_everyone(party: Reunion) -> List<List<Text>> {
  relations = relatives_of(party.family, party.player)
  party.family.ids().map(id => truths(party, id, relations[id]))
}

fn truths(party: Reunion, id: Id, relations: [Relation]) -> List<Text> {
  person = party.person(id)
  noun = match (person.sex, person.generation) {
    (:female, 7) => "girl"
    (:male, 7) => "boy"
    (:female, _) => "woman"
    (:male, _) => "man"
  }

  grandparents = parents_of(party, person).flat_map(parent => parents_of(party, parent))
  details: List<Text> = [
    "is a {noun}",
    "has {if person.generation == 4 { "white" } else { person.looks.hair_color.name }} hair",
    "has {person.looks.hair_texture.name} hair",
    "has a {person.looks.nose.words} nose",
    "is wearing {person.style.outfit.name}",
    if person.style.has_glasses { "wears glasses" } else { "has no glasses" },
    "is called {person.name}",
    "sits in seat {(party.seat(id) + 1).with_commas()}",
  ]

  details
    + relations.map(relation => "is your {relation.words}")
    + grandparents.map(elder => "is a grandchild of {elder.full_name()}")
}

// In family 19, some guests have the same full name. In 22 and 74, some are related in many ways.
test "the words of an errand are true of its target, and of nobody else" {
  party = generate(each(1, 19, 22, 74))
  colors = each(Colors.all)
  all_truths = truths_of_everyone(party)
  for number in 0..60 {
    job = errand(party, number, colors)
    var fitting = party.family.ids()
    for i, clue in job.description.clues {
      said = clues.words(clue)
      fitting.retain(id => all_truths[id].has(said))
      expect fitting == job.description.fitting[i]
    }

    expect fitting == [job.target]
  }
}

test "each detail of a guest's looks fits just those of whom its words are true" {
  party = generate(1)
  all_truths = truths_of_everyone(party)
  for guest in 0..party.size() by 97 {
    for clue in clues.appearance(party, guest) {
      said = clues.words(clue)
      expect all_truths[guest].has(said)
      expect suspects(party, [clue]) == party.family.ids().filter(id => all_truths[id].has(said))
    }
  }
}

test "a wrong guest gives the first detail that isn't true of them" {
  party = generate(22)
  colors = each(Colors.all)
  all_truths = truths_of_everyone(party)
  for number in 0..13 {
    job = errand(party, number, colors)
    said = job.description.clues.map(clue => clues.words(clue))
    for guest in 0..party.size() by 7 {
      if guest == job.target or guest == party.player { continue }
      missed = said.first_where(words => not all_truths[guest].has(words))
        else panic("a second guest fits the errand")
      ending = if missed.strip_prefix("is your ") is some(term) {
        ", and that's for your {term}."
      } else {
        "Close, but that's for someone who {missed}."
      }

      expect speech.refusal(party, guest, job).ends_with(ending)
    }
  }
}
