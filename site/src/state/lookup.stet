// The list that's open over the page, if any.
import ./party

pub type Lookup = family | notes

pub var open: Lookup? = none

pub fn show(lookup: Lookup) { @open = lookup }
pub fn close() { @open = none }

task close_for_another_family {
  restart on party.seed

  close()
}
