import ./reunion { generate }

// A plain model of the search. `names` has each guest's whole name, in lower case.
fn expected_matches(party: Reunion, names: [Text], name: Str) -> List<Id> {
  nearest_first = party.family.ids()
    .filter(id => names[id].contains(name))
    .sorted_by(id => party.seats_from_player(id))
  exact = nearest_first.filter(id => names[id] == name or names[id].starts_with("{name} "))
  all = exact + nearest_first.filter(id => not exact.has(id))
  all[..min(all.size, 8)]
}

test "exact names come first and other matches follow, each with the nearest first" {
  set_time_limit(2m)
  party = generate(each(1, 3, 999_999))
  names = party.family.people.map(person => person.full_name().lower_ascii())

  // These are every first name, every surname, and each whole name that's part of another.
  var queries = Set.of(names.flat_map(name => name.words().map(word => Text(word))))
  everyone = Set.of(names)
  for name in names {
    for start in 1..name.size {
      if everyone.has(name[start..]) { _ = queries.add(name[start..]) }
    }
  }

  expect queries.size > 400 and queries.any(name => name.has(' '))
  for name in queries {
    expect (name, find_guests(party, " {name.upper_ascii()} "))
      == (name, expected_matches(party, names, name))
  }
}
