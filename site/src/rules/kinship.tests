import ./family { Person }
import ./sample { named, sample_family }

fn spell(family: Family, tie: Tie) -> Text {
  tie.path().map(id => family.people[id].name).join(" ")
}

fn all_paths(from: Str, to: Str) -> List<Text> {
  family = sample_family()
  relationships(family, named(family, from), named(family, to)).map(tie => spell(family, tie))
}

expect all_paths("Kit", "Kit") == ["Kit"]
expect all_paths("Kit", "Nell") == ["Kit Ivy Nell"]
expect all_paths("Kit", "Sam") == ["Kit Sam"]
expect all_paths("Sam", "Kit") == ["Sam Kit"]
expect all_paths("Kit", "Wren") == ["Kit Ivy Otto Hal Wren"]
expect all_paths("Lou", "Abe") == ["Lou Kit Ivy Ada Ben Tess Abe"]

// Cousins who marry are related twice over, and so are their children to everyone else.
expect all_paths("Eve", "Max") == ["Eve Max", "Eve Kit Ivy Ada Ben Tess Max"]
expect all_paths("Pip", "Nell") == ["Pip Eve Kit Ivy Nell", "Pip Max Tess Ben Ada Ivy Nell"]

test "the closest tie is the first of the relationships, and is as close from either end" {
  family = sample_family()
  for from in 0..family.size() {
    for to in 0..family.size() {
      tie = closest(family, from, to)
      expect tie is not none and tie == relationships(family, from, to).first()
      expect tie?.steps() == closest(family, to, from)?.steps()
    }
  }
}

test "a stranger has no tie" {
  var family = sample_family()
  stranger = family.add(Person { name: "Nemo", sex: :male })
  expect closest(family, 0, stranger) is none
}
