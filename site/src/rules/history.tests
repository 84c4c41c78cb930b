test "there are eight generations, and thousands of people" {
  seed = each(1, 2, 3, 999_999)
  family = generate(seed)
  expect 2500 < family.size() < 3500
  expect Set.of(family.people.map(person => person.generation)).size == 8
  expect Set.of(family.people.map(person => person.full_name())).size == family.size()
}

fn degrees(person: Person) -> List<Int> {
  face = person.looks
  [face.skin, face.face_width, face.chin, face.eye_gap, face.ears, face.nose_size]
}

test "each child is born to a married couple, and takes after them" {
  seed = each(1, 2, 3)
  family = generate(seed)
  for child in family.people {
    parents = child.parents else continue
    (mother, father) = (family.people[parents.mother], family.people[parents.father])
    expect mother.sex == :female and father.sex == :male
    expect family.spouses[parents.mother].has(parents.father)
    expect mother.generation == child.generation - 1 and father.generation == child.generation - 1
    expect [mother.looks.nose, father.looks.nose].has(child.looks.nose)
    expect [mother.looks.hair_color, father.looks.hair_color].has(child.looks.hair_color)
    expect [mother.looks.hair_texture, father.looks.hair_texture].has(child.looks.hair_texture)
    expect [mother.looks.has_freckles, father.looks.has_freckles].has(child.looks.has_freckles)
    for i, degree in degrees(child) {
      expect (degree * 2 - degrees(mother)[i] - degrees(father)[i]).abs() <= 17
    }
  }
}

fn great_grandparents(family: Family, id: Id) -> List<Id> {
  family.lines_from(id).filter(line => line.size == 4).map(line => line[3])
}

test "some cousins marry, but never second cousins or closer" {
  seed = each(1, 2, 3)
  family = generate(seed)
  var cousins_married = 0
  for id, spouses in family.spouses {
    for spouse in spouses {
      if family.people[id].parents is none or family.people[spouse].parents is none { continue }
      cousins_married += 1
      expect family.people[id].generation >= 4
      expect not great_grandparents(family, id)
        .any(elder => great_grandparents(family, spouse).has(elder))
    }
  }

  expect cousins_married > 20
}

test "a seed decides the family" {
  expect generate(7) == generate(7)
  expect generate(7) != generate(8)
}
