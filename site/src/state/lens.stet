// What the colors of the tree's branches stand for.
import ../rules/chart
import ../rules/family { Id }
import ../rules/looks { Nose }
import ./party

pub table Lens | label: Str | caption: Str {
  kinship      | "Kinship"  | "Shares your"
  hair         | "Hair"     | "Born with hair that's"
  noses        | "Noses"    | "Has a nose that's"
}

pub var lens = Lens.kinship

pub fn choose(choice: Lens) { @lens = choice }

// The name of each of a lens's colors. style.css has the colors, as `.kinship-0` and so on.
pub fn legend(of: Lens) -> List<Text> {
  match of {
    :kinship => ["parent", "grandparent", "great-grandparent", "2× great", "3× great", "4× great"]
    :hair => ["black", "brown", "red", "blond"]
    :noses => Nose.all.map(nose => Text(nose.words))
  }
}

live generations_back = chart.generations_back(party.reunion)

// A guest's position in the legend.
pub fn shade_of(id: Id) -> Int {
  looks = party.reunion.person(id).looks
  match @lens {
    :kinship => max((@generations_back[id] else 0) - 1, 0)
    :hair => Int(looks.hair_color)
    :noses => Int(looks.nose)
  }
}
