// The family's records: who everyone's parents are, and whom they married.
import ./looks { HairColor, Looks, Style }

// A person's place in the records.
pub type Id = Size

pub type Sex = female | male
pub data Parents { mother: Id, father: Id }

// The founders are generation 0.
pub const generation_count = 8

pub data Person {
  name: Text,
  surname: Text = "",
  sex: Sex,
  parents: Parents? = none,  // Someone who married into the family has none on record.
  generation: Int = 0,
  looks: Looks = Looks {},
  style: Style = Style {},
}

// The first four generations are long gone, and attend as their portraits.
pub type Age = portrait | elder | older | adult | child

pub table age_of(generation: Int) -> Age {
  0..=3 => :portrait
  4     => :elder
  5     => :older
  6     => :adult
  else  => :child
}

pub fn Person.age(self) -> Age { age_of(@generation) }
pub fn Person.full_name(self) -> Text { "{@name} {@surname}" }

// The color that the hair is today, which may not be the one that it passed down.
pub fn Person.hair_color(self) -> HairColor {
  if @age() == :elder { :white } else { @looks.hair_color }
}

// Nobody can be recorded before their parents, which is why nobody is their own ancestor.
pub type Family { pub readonly people: List<Person>, pub readonly spouses: List<List<Id>> }
  claim every id, person in @people { comes_after_parents(person, id) }
  claim @spouses.size == @people.size
  claim every id, spouses in @spouses {
    every spouse in spouses {
      spouse < @people.size and spouse != id and @spouses[spouse].has(id)
    }
  }

fn comes_after_parents(person: Person, id: Id) -> Bool {
  parents = person.parents else return true
  parents.mother < id and parents.father < id
}

pub fn Family.new() -> Family { Family { people: [], spouses: [] } }

pub fn Family.size(self) -> Size { @people.size }
pub fn Family.ids(self) -> List<Id> { List.filled_by(@people.size, id => id) }

pub fn Family.add(edit self, take person: Person) -> Id {
  require comes_after_parents(person, @people.size)
  claim @people == old @people + [old person] and result == old @people.size

  @people.push(person)
  @spouses.push([])
  @people.size - 1
}

// A person's spouses are kept in the order of the weddings.
pub fn Family.marry(edit self, one: Id, other: Id) {
  require one < @people.size and other < @people.size and one != other
  claim @spouses[one].has(other) and @spouses[other].has(one)
  claim identical(@people, old @people)

  @spouses[one].push(other)
  @spouses[other].push(one)
}

// A marriage has ended if either of the two has married again.
pub fn Family.are_still_married(self, one: Id, other: Id) -> Bool {
  @spouses[one].last() == other and @spouses[other].last() == one
}

pub fn Family.is_parent(self, parent: Id, child: Id) -> Bool {
  parents = (@people.get(child) else return false).parents else return false
  parent == parents.mother or parent == parents.father
}

// A line of descent, read upward: someone, one of their parents, one of that parent's, and so on.
pub type Line = List<Id>

pub spec fn is_line(family: Family, line: [Id]) -> Bool {
  line.size >= 1 and every i in 1..line.size { family.is_parent(line[i], line[i - 1]) }
}

// However far a line is followed, it never comes back to the person that it began with.
pub proof fn nobody_is_their_own_ancestor(family: Family, line: [Id]) {
  require is_line(family, line)
  claim every i in 1..line.size { line[i] != line[0] }

  prove every i in 1..line.size { line[i] < line[0] }
}

// Returns every line that goes up from a person, including the one that holds nobody else.
pub fn Family.lines_from(self, id: Id) -> List<Line> {
  require id < @people.size
  claim every line in result { is_line(self, line) and line[0] == id }
  claim every line: Line {
    if is_line(self, line) and line[0] == id { result.has(line) }
  }

  parents = @people[id].parents else return [[id]]
  above = @lines_from(parents.mother) + @lines_from(parents.father)
  lines = [[id]] + above.map(line => [id] + line)

  // Without its first person, any longer line is one of a parent's.
  prove every line: Line {
    if is_line(self, line) and line[0] == id and line.size > 1 { lines.has(line) }
  } by {
    prove is_line(self, line[1..])
  }

  lines
}
