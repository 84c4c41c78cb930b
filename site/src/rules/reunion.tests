import ./relatives { Relation, closest_words, relatives_of }
import ./sample { named, sample_family }

test "a guest who is related twice over has both relations" {
  family = sample_family()
  reunion = Reunion(family, named(family, "Nell"))
  expect reunion.relations[named(family, "Pip")] == ["great-nephew", "first cousin twice removed"]
  expect reunion.relations[named(family, "Sam")] == ["father"]
}

// A plain model, which shares nothing with kinship.stet. It goes down the records once, and notes
// for each person the fewest steps by blood from any of `starts`.
fn steps_by_blood(family: Family, starts: [(Id, Int)]) -> List<Int> {
  var steps = List.filled(family.size(), 999)
  for (id, head_start) in starts { steps[id] = head_start }
  for id in reverse 0..family.size() {
    parents = family.people[id].parents else continue
    for parent in [parents.mother, parents.father] {
      steps[parent] = min(steps[parent], steps[id] + 1)
    }
  }

  for id, person in family.people {
    parents = person.parents else continue
    steps[id] = min(steps[id], min(steps[parents.mother], steps[parents.father]) + 1)
  }

  steps
}

fn fewest_steps(family: Family, from: Id) -> List<Int> {
  by_blood = steps_by_blood(family, [(from, 0)] + family.spouses[from].map(spouse => (spouse, 1)))
  List.filled_by(
    family.size(),
    id => min(by_blood[id], family.spouses[id].map(spouse => by_blood[spouse] + 1).min() else 999),
  )
}

test "in a whole family, every tie is as short as the model's, and has a name" {
  set_time_limit(120s)
  reunion = generate(each(1, 2))
  for from in [reunion.player, 0, 700, reunion.size() - 1] {
    expected = fewest_steps(reunion.family, from)
    for to in 0..reunion.size() {
      tie = reunion.tie(from, to)
      expect tie.steps() == expected[to]
      expect (terms.term(reunion.family, tie) == "self") == (from == to)
    }
  }
}

test "the player's first relation to each guest is the closest, and many guests have more" {
  reunion = generate(each(1, 2, 3))
  for id in 0..reunion.size() {
    expect reunion.relation(id) == reunion.term(reunion.player, id)
  }

  expect reunion.relations.count(relations => relations.size > 1) > 100
}

test "the player is a single woman who sits far from both ends" {
  reunion = generate(each(1..=6))
  expect reunion.person(reunion.player).sex == :female
  expect reunion.family.spouses[reunion.player].is_empty()
  expect 200 < reunion.seat(reunion.player) < reunion.size() - 200
}

// Few seeds choose a player from near an end, so this gives the part to those who usually sit
// there.
test "whoever the player is, at least 200 guests sit to each side of her" {
  set_time_limit(120s)
  usual = generate(each(1, 2, 3))
  gap = each(0, 60, 199, 200)
  player = usual.seating.guest_at[each(gap, usual.size() - 1 - gap)]

  reunion = Reunion(usual.family, player)
  expect 200 <= reunion.seat(player) < reunion.size() - 200

  // Nobody is moved without need.
  expect (reunion.seating == usual.seating) == (gap == 200)
}

// They have to be the same relations, in order of closeness.
fn expect_same(given: [Text], model: [Relation]) {
  expect given.sorted() == model.map(it => it.words).sorted()
  for i, words in given {
    expect model.any(it => it.words == words and it.rank() == model[i].rank())
  }
}

test "in the small family, everyone is to everyone just what the model says" {
  family = sample_family()
  for from in 0..family.size() {
    reunion = Reunion(family, from)
    for to, model in relatives_of(family, from) {
      expect_same(reunion.relations[to], model)
      expect closest_words(model).has(reunion.term(from, to))
    }
  }
}

test "each guest is to the player all that the model says, and nothing else" {
  set_time_limit(120s)
  reunion = generate(each(0, 1, 22, 42, 74, 76, 999_999))
  for guest, model in relatives_of(reunion.family, reunion.player) {
    expect_same(reunion.relations[guest], model)
  }
}

// A founder, and the last person to be recorded of each unusual kind.
fn unusual_people(family: Family) -> List<Id> {
  (people, spouses) = (family.people, family.spouses)
  ids = family.ids()
  cousins = ids.filter(id => {
    people[id].parents is not none and spouses[id].any(it => people[it].parents is not none)
  })

  found = [
    cousins.last(),
    ids.last_where(id => people[id].parents is some(parents) and cousins.has(parents.mother)),
    ids.last_where(id => spouses[id].size == 2),
    ids.last_where(id => spouses[id].any(it => spouses[it].last() != id)),
    ids.last_where(id => spouses[id].any(it => spouses[it].size == 2 and spouses[it][1] == id)),
    ids.last_where(id => spouses[id].any(it => people[it].sex == people[id].sex)),
  ]

  [Id(1)] + found.map(id => id else panic("this family has nobody of that kind"))
}

test "in a whole family, people who married oddly are to everyone just what the model says" {
  set_time_limit(120s)
  family = history.generate(each(1, 22, 76))
  for from in unusual_people(family) {
    reunion = Reunion(family, from)
    for to, model in relatives_of(family, from) {
      expect_same(reunion.relations[to], model)
      expect closest_words(model).has(reunion.term(from, to))
    }
  }
}

// Most families have neither, so the tests above would pass without trying them.
test "family 22 has a guest who's related in twelve ways, and family 76 distant half cousins" {
  expect generate(22).relations.any(relations => relations.size == 12)
  expect generate(76).relations.any(relations => relations.has("half-fourth cousin once removed"))
}
