// How page tests measure what's in view.
import test_tabs { BoundingBox, BrowserTab, css }

// The browser scrolls by whole pixels, so an edge can be out by half of one.
pub fn is_inside(inner: BoundingBox, outer: BoundingBox) -> Bool {
  inner.x >= outer.x - 0.5
    and inner.y >= outer.y - 0.5
    and inner.x + inner.width <= outer.x + outer.width + 0.5
    and inner.y + inner.height <= outer.y + outer.height + 0.5
}

// The page's outermost element fills the window, and scrolls what's in it.
pub fn is_in_window(tab: BrowserTab, box: BoundingBox) -> Bool {
  is_inside(box, tab.bounding_box(css("main")))
}

// The face and hair of the guest whom the player is talking to.
pub fn chosen_head(tab: BrowserTab) -> List<BoundingBox> {
  tab.bounding_boxes(css(".place.chosen :is(.skin, .hair)"))
}

pub fn is_phone(tab: BrowserTab) -> Bool { tab.bounding_box(css("main")).width < 760.0 }

// How many of these parts of the card are cut off by an edge, or covered by the guest's buttons.
// The cards only scroll together, and so have an edge of their own, on a phone.
pub fn unreadable(tab: BrowserTab, parts: Str) -> Int {
  edges =
    tab.bounding_boxes(css(if is_phone(tab) { "main, .cards, .errand" } else { "main, .errand" }))
  covers = tab.bounding_boxes(css(".overview, .choices"))
  tab.bounding_boxes(css(".errand :is({parts})")).count(
    part => edges.any(edge => not is_inside(part, edge))
      or covers.any(cover => cover.overlaps(part))
  )
}
