// Whether errands and notes mention colors. It's one choice for all families and tabs, and has a
// save of its own, so making it can't write over an errand or a note.
import storage
import ../rules/clues { Colors }

live store = storage.slot("leave_out_colors", false)

pub live colors: Colors = if @store.value { :left_out } else { :included }

pub fn leave_out_colors(is_wanted: Bool) { @store.set(is_wanted) }
