// A plain model of who fits a description, which tries every clue on every guest.
import ./clues { Clue, fits }
import ./family { Id }
import ./reunion { Reunion }

pub fn suspects(reunion: Reunion, list: [Clue]) -> List<Id> {
  reunion.family.ids().filter(guest => list.all(clue => fits(reunion, guest, clue)))
}
