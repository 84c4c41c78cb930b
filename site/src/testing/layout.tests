// How page tests measure what's in view.
import test_tabs { BoundingBox, BrowserTab, css }

// The browser scrolls by whole pixels, so an edge can be out by half of one.
pub fn is_inside(inner: BoundingBox, outer: BoundingBox) -> Bool {
  inner.x >= outer.x - 0.5
    and inner.y >= outer.y - 0.5
    and inner.x + inner.width <= outer.x + outer.width + 0.5
    and inner.y + inner.height <= outer.y + outer.height + 0.5
}

// The page's outermost element fills the window, and scrolls what's in it.
pub fn is_in_window(tab: BrowserTab, box: BoundingBox) -> Bool {
  is_inside(box, tab.bounding_box(css("main")))
}

// The face and hair of the guest whom the player is talking to.
pub fn chosen_head(tab: BrowserTab) -> List<BoundingBox> {
  tab.bounding_boxes(css(".place.chosen :is(.skin, .hair)"))
}
