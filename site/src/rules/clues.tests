import ./family { Parents, Person }
import ./sample { named, sample_family }
import ./suspects { suspects }

// Everyone in the sample family looks alike.
fn said(target: Str, possible: [Clue]) -> List<Text> {
  family = sample_family()
  reunion = Reunion(family, named(family, "Zoe"))
  choose_clues(reunion, named(family, target), possible).map(clue => words(clue))
}

const cousin = Clue.relation("first cousin once removed")

test "details are added until one guest is left, and no further" {
  expect said("Nell", [cousin, :sex(:female, false), :name("Nell")])
    == ["is your first cousin once removed", "is a woman"]
  expect said("Tess", [:relation("mother"), :name("Tess")]) == ["is your mother"]
}

test "a detail that's false, or that rules nobody out, is left out" {
  expect said("Kit", [cousin, :nose(:button), :name("Nell"), :name("Kit")])
    == ["is your first cousin once removed", "is called Kit"]
}

test "the seat tells two guests apart when nothing else does" {
  expect said("Nell", [cousin]) == ["is your first cousin once removed", "sits in seat 8"]
}

test "grandchildren are found through sons and daughters" {
  family = sample_family()
  reunion = Reunion(family, 0)
  names = suspects(reunion, [:grandparent(family.people[1].full_name())])
    .map(id => family.people[id].name)
  expect names == ["Kit", "Nell", "Tess", "Wren"]
}

test "a grandparent's name doesn't settle it if a namesake has grandchildren too" {
  var family = sample_family()
  other_ivy = family.add(Person { name: "Ivy", sex: :female })
  son = family.add(Person {
    name: "Ned",
    sex: :male,
    parents: Parents { mother: other_ivy, father: named(family, "Hal") },
  })

  _ = family.add(Person {
    name: "Una",
    sex: :female,
    parents: Parents { mother: named(family, "Zoe"), father: son },
  })

  ivy = Clue.grandparent(family.people[other_ivy].full_name())
  expect choose_clues(Reunion(family, 0), named(family, "Eve"), [ivy, :name("Eve")])
    == [ivy, :name("Eve")]
}
