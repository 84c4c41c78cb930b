// Steps and measurements that the views' tests share.
import test_tabs { BoundingBox, BrowserTab, css, open_tab }

// Errands count from 1 here, as they do on the card. Walks take no time.
pub fn open_at_errand(family: Int, number: Int) -> BrowserTab {
  tab = open_tab("/?family={family}")
  tab.set_reduced_motion(true)
  skip_to_errand(tab, family, number)
  tab
}

pub fn skip_to_errand(tab: BrowserTab, family: Int, number: Int) {
  earned = List.filled(number - 1, "3").join(",")
  progress = "\{\"errand\":{number - 1},\"earned\":[{earned}]}"
  tab.store(:local, "meals", "\{\"by_seed\":[[{family},{progress}]]}")
}

pub fn go_to_seat(tab: BrowserTab, number: Int) {
  tab.type("Find a guest", "{number}")
  tab.press("enter")
}

// The browser scrolls by whole pixels, so an edge can be out by half of one.
pub fn is_inside(inner: BoundingBox, outer: BoundingBox) -> Bool {
  inner.x >= outer.x - 0.5
    and inner.y >= outer.y - 0.5
    and inner.x + inner.width <= outer.x + outer.width + 0.5
    and inner.y + inner.height <= outer.y + outer.height + 0.5
}

// The page's outermost element fills the window, and scrolls what's in it.
pub fn is_in_window(tab: BrowserTab, box: BoundingBox) -> Bool {
  is_inside(box, tab.bounding_box(css("main")))
}

// The face and hair of the guest whom the player is talking to.
pub fn chosen_head(tab: BrowserTab) -> List<BoundingBox> {
  tab.bounding_boxes(css(".place.chosen :is(.skin, .hair)"))
}

// The note that came with a dish is in hand, and by default the errand after that one is waiting.
pub fn open_with_note(family: Int, number: Int, errand: Int? = none) -> BrowserTab {
  tab = open_at_errand(family, errand else (number + 1))
  put_note_in_hand(tab, family, number)
  tab
}

pub fn put_note_in_hand(tab: BrowserTab, family: Int, number: Int) {
  tab.store(:local, "notes", "\{\"by_seed\":[[{family},\{\"in_hand\":{number - 1}}]]}")
}

pub fn card_stars(tab: BrowserTab) -> Int { tab.count(css(".errand .stars > :not(.lost)")) }

// The strip below the tree has a tick in the middle of each marked seat, and counts seats from 0.
pub fn marked_seats(tab: BrowserTab) -> List<Int> {
  if tab.count(css(".ticks")) == 0 { return [] }
  ticks = tab.attribute(css(".ticks"), "d") else panic("the ticks have no path")
  ticks.split('M').list().filter_map(it => it.cut('.').0.to_int()).map(seat => seat + 1).sorted()
}

pub fn press_colors_box(tab: BrowserTab) {
  for label in ["How to play", "Leave out colors", "Back to the table"] { tab.click(label) }
}
