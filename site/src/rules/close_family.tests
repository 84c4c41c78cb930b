import ./relatives { relatives_of }
import ./reunion { generate }
import ./sample { named, sample_family }

fn listed(name: Str) -> Text {
  family = sample_family()
  of = named(family, name)
  members(Reunion(family, 0), of)
    .map(member => "{member.term(family, of)} {family.people[member.id].name}")
    .join(", ")
}

test listed {
  "Ivy" => "mother Ada, father Otto, husband Sam, brother Ben, half-brother Hal, son Kit, daughter Nell"
  "Ada" => "former husband Otto, daughter Ivy, son Ben"
  "Joy" => "husband Hal, daughter Wren"
}

table place_in_list(words: Str) -> Int? {
  "mother" or "father" => 0
  "wife" or "husband" or "former wife" or "former husband" => 1
  "sister" or "brother" or "half-sister" or "half-brother" => 2
  "daughter" or "son"  => 3
  else                 => none
}

test "a list has just the close family that the model finds, in its words, by kind and then seat" {
  set_time_limit(2m)
  party = generate(each(1, 22))
  for of in party.family.ids() {
    if of % 41 != 0 and party.family.spouses[of].size < 2 { continue }
    var expected = List<(Int, Size, Text)>()
    for id, relations in relatives_of(party.family, of) {
      for relation in relations {
        place = place_in_list(relation.words) else continue
        expected.push((place, party.seat(id), relation.words))
      }
    }

    expect members(party, of).map(member => (party.seat(member.id), member.term(party.family, of)))
      == expected.sorted().map(((_, seat, words)) => (seat, words))
  }
}
