// The guests whom the page would be likeliest to mistake for the right one.
import ../rules/clues { Clue }
import ../rules/family { Id }
import ../rules/reunion { Reunion }
import ../rules/suspects { suspects }

// Each of them shares the name, sits alongside, or misses just one of the clues. `outlook` is the
// reunion as it's seen by whoever the relation counts from, and they're never a lookalike.
pub fn lookalikes(outlook: Reunion, wanted: Id, list: [Clue]) -> List<Id> {
  var found = outlook.family.ids().filter(
    id => outlook.person(id).full_name() == outlook.person(wanted).full_name()
      or (Int(outlook.seat(id)) - outlook.seat(wanted)).abs() == 1
  )
  for missed in 0..list.size {
    others = suspects(outlook, list[..missed] + list[missed + 1..])
    if others.first_where(id => id != wanted) is some(other) { found.push(other) }
  }

  found.filter(id => id != wanted and id != outlook.player)
}
