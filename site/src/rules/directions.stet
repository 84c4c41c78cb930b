// How a guest directs the player to someone else, in their own family terms.
import ./family { Id }
import ./reunion { Reunion }
import ./terms { by_sex }

// `next` is whom to go and see, who may be the target. `call` is the short of it.
pub data Directions { call: Text, words: Text, next: Id? }

pub fn directions(reunion: Reunion, guide: Id, target: Id) -> Directions {
  if guide == target {
    return Directions { call: "Why, that's me!", words: "Look no further. That's me!", next: none }
  }

  term = reunion.term(guide, target)
  seats = Int(reunion.seat(target)) - reunion.seat(guide)
  side = if seats < 0 { "left" } else { "right" }
  call = if seats < 0 { "← You want my {term}!" } else { "You want my {term}! →" }
  sought = reunion.person(target)

  helper = go_between(reunion, guide, target) else {
    distance = seats.abs().with_noun("seat", "seats")
    return Directions {
      call,
      words: "You want my {term} {sought.name}, {distance} to the {side}.",
      next: target,
    }
  }

  they_are = by_sex(sought.sex, "She's", "He's")
  their = by_sex(reunion.person(helper).sex, "her", "his")
  words = "You want my {term}, {roughly(seats.abs())} to the {side}. "
    + "Ask my {reunion.term(guide, helper)} {reunion.person(helper).name}. "
    + "{they_are} {their} {reunion.term(helper, target)}."
  Directions { call, words, next: helper }
}

// A guest only knows just where their own parents, children, siblings and spouses sit. For anyone
// else, they name a relative who's halfway down from the shared ancestor, and so a good deal
// closer.
fn go_between(reunion: Reunion, guide: Id, target: Id) -> Id? {
  tie = reunion.tie(guide, target)
  if tie.steps() == 1 or (tie.steps() == 2 and tie.up.size == 2 and tie.down.size == 2) {
    return none
  }

  path = tie.path()
  path[min((tie.summit() + path.size) / 2, path.size - 2)]
}

table roughly(seats: Int) -> Str {
  0..=9    => "a few chairs"
  10..=49  => "a short stroll"
  50..=299 => "a good walk"
  else     => "a very long way"
}
