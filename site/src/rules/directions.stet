// How a guest directs the player to someone else, in their own family terms.
import ./family { Id }
import ./kinship { Tie, is_tie }
import ./reunion { Reunion }
import ./terms { by_sex, her_or_his }

// `next` is whom to go and see, who may be the target. `call` is the short of it.
pub data Directions { call: Text, words: Text, next: Id? }

pub fn directions(reunion: Reunion, guide: Id, target: Id) -> Directions {
  require guide < reunion.size() and target < reunion.size()
  claim if reunion.seat(target) < reunion.seat(guide) {
    result.call.starts_with("← ") and result.words.contains(" to the left.")
  }

  claim if reunion.seat(target) > reunion.seat(guide) {
    result.call.ends_with(" →") and result.words.contains(" to the right.")
  }

  // Nobody is sent around in circles, or left with nobody to ask.
  claim (result.next is none) == (guide == target)
  claim if result.next is some(next) and next != target {
    halves_the_way(reunion, guide, next, target)
  }

  if guide == target {
    return Directions { call: "Why, that's me!", words: "Look no further. That's me!", next: none }
  }

  term = reunion.term(guide, target)
  seats = Int(reunion.seat(target)) - reunion.seat(guide)
  call = if seats < 0 { "← You want my {term}!" } else { "You want my {term}! →" }
  sought = reunion.person(target)

  helper = go_between(reunion, guide, target) else {
    distance = seats.abs().with_noun("seat", "seats")
    words = point("You want my {term} {sought.name}, {distance}", seats, "")
    return Directions { call, words, next: target }
  }

  they_are = by_sex(sought.sex, "She's", "He's")
  their = her_or_his(reunion.person(helper).sex)
  advice = " Ask my {reunion.term(guide, helper)} {reunion.person(helper).name}. "
    + "{they_are} {their} {reunion.term(helper, target)}."
  words = point("You want my {term}, {roughly(seats.abs())}", seats, advice)
  Directions { call, words, next: helper }
}

// Ends the `opening` sentence by saying which way to go.
fn point(opening: Str, seats: Int, advice: Str) -> Text {
  claim result.contains(if seats < 0 { " to the left." } else { " to the right." })

  side = if seats < 0 { " to the left." } else { " to the right." }
  "{opening}{side}{advice}"
}

// `next` has a true tie to the target, with at most half as many steps as the guide's closest.
spec fn halves_the_way(reunion: Reunion, guide: Id, next: Id, target: Id) -> Bool {
  any rest: Tie {
    is_tie(reunion.family, next, target, rest)
      and rest.steps() * 2 <= reunion.tie(guide, target).steps()
  }
}

// A guest only knows just where their own parents, children, siblings and spouses sit. For anyone
// else, they name a relative who's halfway down from the shared ancestor, and so a good deal
// closer.
fn go_between(reunion: Reunion, guide: Id, target: Id) -> Id? {
  require guide != target
  claim if result is some(helper) { halves_the_way(reunion, guide, helper, target) }

  tie = reunion.tie(guide, target)
  if tie.steps() == 1 or (tie.steps() == 2 and tie.up.size == 2 and tie.down.size == 2) {
    return none
  }

  path = tie.path()
  at = min((tie.summit() + path.size) / 2, path.size - 2)
  proof kinship.rest_of_path_is_a_tie(reunion.family, tie, at)
  path[at]
}

table roughly(seats: Int) -> Str {
  0..=9    => "a few chairs"
  10..=49  => "a short stroll"
  50..=299 => "a good walk"
  else     => "a very long way"
}
