import ./reunion { generate }
import ./sample { named, sample_family }

// The seats begin: Kit Lou Eve Max Pip Ivy Sam Nell Ada Otto Ben Rosa Tess Abe Zoe.
fn asks(guide: Str, target: Str) -> Text {
  family = sample_family()
  directions(Reunion(family, 0), named(family, guide), named(family, target)).words
}

expect asks("Kit", "Kit") == "Look no further. That's me!"
expect asks("Kit", "Lou") == "You want my wife Lou, 1 seat to the right."
expect asks("Nell", "Kit") == "You want my brother Kit, 7 seats to the left."

expect asks("Eve", "Ivy")
  == "You want my grandmother, a few chairs to the right. Ask my father Kit. She's his mother."

expect asks("Abe", "Kit")
  == "You want my wife's first cousin, a short stroll to the left. Ask my wife's aunt Ivy. He's her son."

test "following directions from anyone reaches the target within five questions" {
  party = generate(each(1, 2))
  for trip in 0..1500 {
    var guide: Id = trip * 7919 % party.size(), questions = 0
    target: Id = trip * 104_729 % party.size()
    while directions(party, guide, target).next is some(next) {
      expect party.tie(next, target).steps() < party.tie(guide, target).steps()
      expect next != party.player or target == party.player
      guide = next
      questions += 1
    }

    expect guide == target and questions <= 5
  }
}
