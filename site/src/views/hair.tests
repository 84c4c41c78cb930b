import ../rules/family { Sex }
import ../rules/looks { HairTexture, Looks, Style }

test "no haircut can be mistaken for one of another texture" {
  var seen = Set<Hair>()
  for sex in Sex.all {
    for hair_texture in HairTexture.all {
      for haircut in Haircut.all {
        expect seen.add(hair_of(Person {
          name: "",
          sex,
          looks: Looks { hair_texture },
          style: Style { haircut },
        }))
      }
    }
  }
}
