import ./family { Family, Parents, Person }
import ./looks { Looks, Nose, Style }
import ./sample { named, sample_family }

fn seen_by(player: Str) -> Reunion {
  family = sample_family()
  Reunion(family, named(family, player))
}

fn explains(guest: Str) -> Text {
  party = seen_by("Nell")
  explanation(party, party.tie(party.player, named(party.family, guest)))
}

expect explains("Otto") == "You're my granddaughter."
expect explains("Tess") == "Ada is your grandmother, and mine too."
expect explains("Zoe") == "Ada is your grandmother, and my great-grandmother."
expect explains("Wren") == "Otto is your grandfather, and mine too."
expect explains("May") == "I married Otto, your grandfather."
expect explains("Rosa") == "I married Ben. Ada is your grandmother, and Ben's mother."
expect explains("Abe") == "I married Tess. Ada is your grandmother, and Tess's too."

test "a guest names the closest tie, and the others are listed apart" {
  party = seen_by("Nell")
  pip = named(party.family, "Pip")
  expect greeting(party, pip).ends_with(" I'm your great-nephew.")
  expect other_relations(party, pip) == "Also your first cousin twice removed"
  expect other_relations(party, named(party.family, "Tess")) is none
  expect other_relations(party, named(party.family, "Max")) == "Also your first cousin once removed"
}

test "a nose is traced back only as far as it goes without a break" {
  var family = Family()
  noses: List<Nose> = [:roman, :button, :roman, :roman, :roman]
  for generation, nose in noses {
    if generation > 0 {
      _ = family.add(Person {
        name: "Sam",
        sex: :male,
        generation: generation - 1,
        looks: Looks { nose: :long },
      })
    }

    parents: Parents? = if generation == 0 {
      none
    } else {
      Parents { mother: family.size() - 2, father: family.size() - 1 }
    }

    _ = family.add(Person {
      name: "Ada {generation}",
      sex: :female,
      parents,
      generation,
      looks: Looks { nose },
      style: Style { has_glasses: true },
    })
  }

  expect looks_in_words(Reunion(family, 0), 8)
    == "In blue, with glasses. Has straight white hair and a Roman nose, from her grandmother Ada 2."
}
