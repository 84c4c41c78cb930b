// The line that's picked out on the tree.
import ../rules/family { Id }
import ../rules/kinship { Tie }
import ./party
import ./post
import ./talk
import ./viewport

// A note that has arrived shows the way it came, unless she turns to a guest who isn't on it.
// Otherwise the line runs from her to that guest.
pub live tie: Tie? = if post.note is some(note)
    and post.trip.is_delivered
    and note.tie.path().has(talk.guest else note.reader) {
  note.tie
} else {
  talk.tie
}

// Everyone on the line, or else just herself.
pub live path: List<Id> = if @tie is some(tie) { tie.path() } else { [party.reunion.player] }

pub fn switch_view() {
  if viewport.is_at_table {
    talk.show_on_tree(@path)
  } else {
    talk.walk_to(talk.guest else party.reunion.player)
  }
}
