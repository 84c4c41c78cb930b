// Finds guests by their name, or by their seat's number.
import text_search
import ./family { Id, Person }
import ./reunion { Reunion }

const most_matches = 8

// What's typed is this person's first name or whole name. A number stands for a seat instead.
spec fn is_name_of(typed: Str, person: Person) -> Bool {
  query = typed.trim()
  not query.is_empty()
    and query.replace(",", "").to_int() is none
    and (text_search.fold(query) == text_search.fold(person.name)
      or text_search.fold(query) == text_search.fold(person.full_name()))
}

// Guests who have exactly that name come before other matches. Within each group, those who sit
// nearest to the player come first.
pub fn find_guests(reunion: Reunion, typed: Str) -> List<Id> {
  // If a guest has the name, then so has the first who's listed, which is where Enter leads.
  claim every guest in 0..reunion.size() {
    if is_name_of(typed, reunion.person(guest)) {
      result.size > 0 and is_name_of(typed, reunion.person(result[0]))
    }
  }

  // Only namesakes who sit at least as near can come before a guest who has the name, or fill the
  // list without them.
  claim every guest in 0..reunion.size() {
    if is_name_of(typed, reunion.person(guest)) {
      (result.has(guest) or result.size == 8) and every at, listed in result {
        result[..at].has(guest)
          or (is_name_of(typed, reunion.person(listed))
            and reunion.seats_from_player(listed) <= reunion.seats_from_player(guest))
      }
    }
  }

  query = typed.trim()
  if query.is_empty() { return [] }
  if query.replace(",", "").to_int() is some(number) {
    return if 1 <= number <= reunion.size() { [reunion.seating.guest_at[number - 1]] } else { [] }
  }

  wanted = text_search.fold(query)
  var found = reunion.family.ids().filter(id => {
    person = reunion.person(id)
    is_called(person, wanted) or text_search.contains(person.full_name(), query)
  })

  found.sort_by(id => (not is_called(reunion.person(id), wanted), reunion.seats_from_player(id)))
  found.truncate(most_matches)
  found
}

fn is_called(person: Person, folded_name: Str) -> Bool {
  text_search.fold(person.name) == folded_name
    or text_search.fold(person.full_name()) == folded_name
}
