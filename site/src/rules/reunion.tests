import ./sample { named, sample_family }

test "a guest who is related twice over has both relations" {
  family = sample_family()
  reunion = Reunion(family, named(family, "Nell"))
  expect reunion.relations[named(family, "Pip")] == ["great-nephew", "first cousin twice removed"]
  expect reunion.relations[named(family, "Sam")] == ["father"]
}

// A plain model, which shares nothing with kinship.stet. It goes down the records once, and notes
// for each person the fewest steps by blood from any of `starts`.
fn steps_by_blood(family: Family, starts: [(Id, Int)]) -> List<Int> {
  var steps = List.filled(family.size(), 999)
  for (id, head_start) in starts { steps[id] = head_start }
  for id in reverse 0..family.size() {
    parents = family.people[id].parents else continue
    for parent in [parents.mother, parents.father] {
      steps[parent] = min(steps[parent], steps[id] + 1)
    }
  }

  for id, person in family.people {
    parents = person.parents else continue
    steps[id] = min(steps[id], min(steps[parents.mother], steps[parents.father]) + 1)
  }

  steps
}

fn fewest_steps(family: Family, from: Id) -> List<Int> {
  by_blood = steps_by_blood(family, [(from, 0)] + family.spouses[from].map(spouse => (spouse, 1)))
  List.filled_by(
    family.size(),
    id => min(by_blood[id], family.spouses[id].map(spouse => by_blood[spouse] + 1).min() else 999),
  )
}

test "in a whole family, every tie is as short as the model's, and has a name" {
  set_time_limit(120s)
  reunion = generate(each(1, 2))
  for from in [reunion.player, 0, 700, reunion.size() - 1] {
    expected = fewest_steps(reunion.family, from)
    for to in 0..reunion.size() {
      tie = reunion.tie(from, to)
      expect tie.steps() == expected[to]
      expect (terms.term(reunion.family, tie) == "self") == (from == to)
    }
  }
}

test "the player's first relation to each guest is the closest, and many guests have more" {
  reunion = generate(each(1, 2, 3))
  for id in 0..reunion.size() {
    expect reunion.relations[id][0] == reunion.term(reunion.player, id)
  }

  expect reunion.relations.count(relations => relations.size > 1) > 100
}

test "the player is a single woman who sits far from both ends" {
  reunion = generate(each(1..=6))
  expect reunion.person(reunion.player).sex == :female
  expect reunion.family.spouses[reunion.player].is_empty()
  expect 200 < reunion.seat(reunion.player) < reunion.size() - 200
}
