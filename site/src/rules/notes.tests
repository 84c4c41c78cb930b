import ./family { Family, Person }
import ./relatives { Relation, closest_words, relatives_of }
import ./reunion { generate }
import ./terms

// Notes count from 1 here. The last number is how many guests have the relation.
fn addressed(seed: Int, nth: Size) -> (Text, Text, Int, Int) {
  party = generate(seed)
  found = note(party, nth - 1) else panic("there's no note")
  (
    party.person(found.writer).full_name(),
    terms.term(party.family, found.tie),
    party.seat(found.reader) + 1,
    found.description.candidates().size,
  )
}

test addressed {
  1, 1  => ("Liam Mensah", "great-great-grandmother", 2109, 1)
  1, 2  => ("Leah Patel", "half-first cousin once removed", 2225, 8)
  1, 5  => ("Cole Vega", "wife's first cousin", 2210, 4)
  24, 1 => ("Leo Garcia", "first cousin", 1896, 3)
  2, 2  => ("Gemma Ortiz", "first cousin once removed", 1275, 18)
}

test "the player counts among Leo's first cousins, and the details leave only Ian" {
  party = generate(24)
  found = note(party, 0) else panic("there's no note")
  expect found.description.candidates().map(id => party.person(id).full_name()).sorted()
    == ["Ian Lark", "Pia Lark", "Willa Lark"]
  expect found.description.candidates().has(party.player)
    and found.description.fitting.last() == [found.reader]
}

test "with nobody to count, there's no note" {
  var couple = Family()
  for name in ["Ada", "May"] { _ = couple.add(Person { name, sex: :female }) }
  couple.marry(0, 1)
  (party, number) = (Reunion(couple, 0), each(0, 1, 2))
  expect note(party, number) is none and not has_note(party, number)
}

// A plain model of the rule, which counts aloud.
fn counted_out(party: Reunion, writer: Id, relations: [List<Relation>], steps: Int) -> Id? {
  for marriages in 0..=2 {
    circle = party.family.ids()
      .filter(id => id != party.player and relations[id][0].steps == steps)
      .filter(id => relations[id][0].marriages == marriages)
      .sorted_by(id => party.seat(id))
    var count = 0
    while not circle.is_empty() {
      for id in circle {
        count += 1
        if count == party.seat(writer) + 1 { return id }
      }
    }
  }

  none
}

test "a note's reader and relation are the model's, and its details narrow them down to the reader" {
  set_time_limit(2m)
  party = generate(each(1, 2, 19, 22, 24, 74, 19_325))
  for number in 0..24 {
    found = note(party, number) else panic("there's no note")
    expect found.writer == errands.errand(party, number).target and has_note(party, number)
    model = relatives_of(party.family, found.writer)
    expect counted_out(party, found.writer, model, [4, 5, 6][number % 3]) == found.reader

    term = terms.term(party.family, found.tie)
    expect found.description.clues[0] == :relation(term)
      and closest_words(model[found.reader]).has(term)
    var left = party.family.ids().filter(id => model[id].any(relation => relation.words == term))
    expect found.description.candidates() == left
    for i in 1..found.description.clues.size {
      left.retain(id => clues.fits(party, id, found.description.clues[i]))
      expect found.description.fitting[i] == left
        and left.size < found.description.fitting[i - 1].size
    }

    expect left == [found.reader]
  }
}
