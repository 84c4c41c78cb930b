// A family that's small enough to check by hand.
//
//                              Ada = Otto = May
//                     ┌────────────┤      └──────────┐
//               Sam = Ivy         Ben = Rosa        Hal = Joy
//             ┌─────┴─────┐           │                 │
//       Lou = Kit        Nell        Tess = Abe        Wren
//           │                             │
//          Eve ========================= Max, Zoe
//                        │
//                       Pip
//
// Eve has married Max, who is her second cousin.
import ./family { Family, Id, Parents, Person, Sex }

pub fn sample_family() -> Family {
  var family = Family()
  record(edit family, "Ada", :female)
  record(edit family, "Otto", :male, spouse: "Ada")
  record(edit family, "May", :female, spouse: "Otto")
  record(edit family, "Ivy", :female, parents: ("Ada", "Otto"))
  record(edit family, "Ben", :male, parents: ("Ada", "Otto"))
  record(edit family, "Hal", :male, parents: ("May", "Otto"))
  record(edit family, "Sam", :male, spouse: "Ivy")
  record(edit family, "Rosa", :female, spouse: "Ben")
  record(edit family, "Joy", :female, spouse: "Hal")
  record(edit family, "Kit", :male, parents: ("Ivy", "Sam"))
  record(edit family, "Nell", :female, parents: ("Ivy", "Sam"))
  record(edit family, "Tess", :female, parents: ("Rosa", "Ben"))
  record(edit family, "Wren", :female, parents: ("Joy", "Hal"))
  record(edit family, "Lou", :female, spouse: "Kit")
  record(edit family, "Abe", :male, spouse: "Tess")
  record(edit family, "Eve", :female, parents: ("Lou", "Kit"))
  record(edit family, "Max", :male, parents: ("Tess", "Abe"), spouse: "Eve")
  record(edit family, "Zoe", :female, parents: ("Tess", "Abe"))
  record(edit family, "Pip", :male, parents: ("Eve", "Max"))
  family
}

pub fn named(family: Family, name: Str) -> Id {
  family.people.find_where(person => person.name == name) else panic("nobody is called {name}")
}

fn record(
  edit family: Family,
  name: Str,
  sex: Sex,
  parents: (Str, Str)? = none,
  spouse: Str? = none,
) {
  recorded = parents.map(((mother, father)) => Parents {
    mother: named(family, mother),
    father: named(family, father),
  })

  id = family.add(Person { name, sex, parents: recorded })
  if spouse is some(other) { family.marry(id, named(family, other)) }
}
