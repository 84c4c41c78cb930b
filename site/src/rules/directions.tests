import ./relatives { Relation, closest_words, relatives_of }
import ./reunion { generate }
import ./sample { named, sample_family }

// The seats begin: Kit Lou Eve Max Pip Ivy Sam Nell Ada Otto Ben Rosa Tess Abe Zoe.
fn asks(guide: Str, target: Str) -> Text {
  family = sample_family()
  directions(Reunion(family, 0), named(family, guide), named(family, target)).words
}

expect asks("Kit", "Kit") == "Look no further. That's me!"
expect asks("Kit", "Lou") == "You want my wife Lou, 1 seat to the right."
expect asks("Nell", "Kit") == "You want my brother Kit, 7 seats to the left."

expect asks("Eve", "Ivy")
  == "You want my grandmother, a few chairs to the right. Ask my father Kit. She's his mother."

expect asks("Abe", "Kit")
  == "You want my wife's first cousin, a short stroll to the left. Ask my wife's aunt Ivy. He's her son."

test "following directions from anyone reaches the target within five questions" {
  party = generate(each(1, 2))
  for trip in 0..1500 {
    var guide: Id = trip * 7919 % party.size(), questions = 0
    target: Id = trip * 104_729 % party.size()
    while directions(party, guide, target).next is some(next) {
      expect party.tie(next, target).steps() < party.tie(guide, target).steps()
      expect next != party.player or target == party.player
      guide = next
      questions += 1
    }

    expect guide == target and questions <= 5
  }
}

fn distance_in_words(seats: Int) -> Text {
  if seats >= 300 { return "a very long way" }
  if seats >= 50 { return "a good walk" }
  if seats >= 10 { "a short stroll" } else { "a few chairs" }
}

// Every wording that's true, since two ties can be equally close. `known` is the guide's relatives.
fn true_directions(
  party: Reunion,
  known: [List<Relation>],
  seats: Int,
  next: Id,
  target: Id,
) -> List<Text> {
  side = if seats > 0 { "right" } else { "left" }
  (helper, sought) = (party.person(next), party.person(target))
  if next == target {
    distance = if seats.abs() == 1 { "1 seat" } else { "{seats.abs().with_commas()} seats" }
    return closest_words(known[target])
      .map(term => "You want my {term} {sought.name}, {distance} to the {side}.")
  }

  subject = if sought.sex == :male { "He's" } else { "She's" }
  owner = if helper.sex == :male { "his" } else { "her" }
  var found = List<Text>()
  for onward in closest_words(relatives_of(party.family, next)[target]) {
    for term in closest_words(known[target]) {
      for helper_term in closest_words(known[next]) {
        found.push(
          "You want my {term}, {distance_in_words(seats.abs())} to the {side}. "
            + "Ask my {helper_term} {helper.name}. {subject} {owner} {onward}."
        )
      }
    }
  }

  found
}

test "in a whole family, every word of a guest's directions is true" {
  set_time_limit(120s)
  party = generate(76)
  guest_at = party.seating.guest_at

  // The founder's children sit far from her, so she counts out hundreds of seats.
  for start in [party.seat(0), 0, 1700, party.size() - 1] {
    guide = guest_at[start]
    known = relatives_of(party.family, guide)
    for seat, target in guest_at {
      seats = Int(seat) - start
      is_at_a_limit = [1, 2, 9, 10, 49, 50, 299, 300].has(seats.abs())
      is_near = known[target][0].steps <= 2
      if seats == 0 or not (is_at_a_limit or is_near or seat % 150 == 0) { continue }

      way = directions(party, guide, target)
      next = way.next else panic("only the target has nobody to suggest")
      expect true_directions(party, known, seats, next, target).has(way.words)
      expect closest_words(known[target])
        .map(term => if seats > 0 { "You want my {term}! →" } else { "← You want my {term}!" })
        .has(way.call)
    }
  }
}
