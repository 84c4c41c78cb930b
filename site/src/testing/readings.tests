// What page tests read back from the page and its saves.
import test_tabs { BrowserTab, css }

// This is the heading of the errand, or of the note that has taken its place.
pub fn heading(tab: BrowserTab) -> Text { tab.texts(css(".errand h2")).join("") }

pub fn reply(tab: BrowserTab) -> Text { tab.texts(css(".reply")).join("") }

// A screen reader gets the label and everyone else the drawing, so either could be wrong alone.
pub fn stars_label(tab: BrowserTab) -> Text? { tab.attribute(css(".errand .stars"), "aria-label") }
pub fn stars_drawn(tab: BrowserTab) -> Int { tab.count(css(".errand .stars > :not(.lost)")) }

// The strip below the tree has a tick in the middle of each marked seat, and counts seats from 0.
pub fn marked_seats(tab: BrowserTab) -> List<Int> {
  if tab.count(css(".ticks")) == 0 { return [] }
  ticks = tab.attribute(css(".ticks"), "d") else panic("the ticks have no path")
  ticks.split('M').list().filter_map(it => it.cut('.').0.to_int()).map(seat => seat + 1).sorted()
}

pub fn saved(tab: BrowserTab, key: Str) -> Text? { tab.stored(:local, key) }
