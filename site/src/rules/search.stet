// Finds guests by their name, or by their seat's number.
import text_search
import ./family { Id }
import ./reunion { Reunion }

const most_matches = 8

// The guests who sit nearest to the player come first.
pub fn find_guests(reunion: Reunion, typed: Str) -> List<Id> {
  query = typed.trim()
  if query.is_empty() { return [] }
  if query.replace(",", "").to_int() is some(number) {
    return if 1 <= number <= reunion.size() { [reunion.seating.guest_at[number - 1]] } else { [] }
  }

  var found =
    reunion.family.ids().filter(id => text_search.contains(reunion.person(id).full_name(), query))
  found.sort_by(id => reunion.seats_from_player(id))
  found.truncate(most_matches)
  found
}
