// Which dialogs are open over the page.
import ./party

pub type Dialog = toast | family | notes | help

// Each open dialog has the seed of the family in which it was opened. There can be more than one,
// since Back and Forward still work under a dialog.
var opened_in = Map<Dialog, Int>()

// A toast is its own family's, and waits out of sight while the player is with another.
pub fn is_open(dialog: Dialog) -> Bool {
  seed = @opened_in.get(dialog) else return false
  dialog != :toast or seed == party.seed
}

pub fn open(dialog: Dialog) { @opened_in[dialog] = party.seed }
pub fn close(dialog: Dialog) { _ = @opened_in.swap_remove(dialog) }

// The help is the same for every family, so it stays.
task close_lists_for_another_family {
  restart on party.seed

  close(:family)
  close(:notes)
}
