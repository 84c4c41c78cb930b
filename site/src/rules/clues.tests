import ./sample { named, sample_family }

// Everyone in the sample family looks alike.
fn said(target: Str, details: [Clue]) -> List<Text> {
  family = sample_family()
  reunion = Reunion(family, named(family, "Zoe"))
  describe(reunion, named(family, target), details).map(clue => words(reunion, clue))
}

const cousin = Clue.relation("first cousin once removed")

test "details are added until one guest is left, and no further" {
  expect said("Nell", [cousin, :sex(:female, false), :name("Nell")])
    == ["is your first cousin once removed", "is a woman"]
  expect said("Tess", [:relation("mother"), :name("Tess")]) == ["is your mother"]
}

test "a detail that's false, or that rules nobody out, is left out" {
  expect said("Kit", [cousin, :nose(:button), :name("Nell"), :name("Kit")])
    == ["is your first cousin once removed", "is called Kit"]
}

test "the seat tells two guests apart when nothing else does" {
  expect said("Nell", [cousin]) == ["is your first cousin once removed", "sits in seat 8"]
}

test "grandchildren are found through sons and daughters" {
  family = sample_family()
  reunion = Reunion(family, 0)
  names = suspects(reunion, [:grandparent(named(family, "Otto"))]).map(id => family.people[id].name)
  expect names == ["Kit", "Nell", "Tess", "Wren"]
}
