// The sign that some of an errand's details are out of sight. Pressing it scrolls to them.
import icons { Icon }
import page { Rect }
import ../state/landmarks { Landmark }

type Side = above | below

// An edge beyond which there are more details, `y` pixels down the window.
data Cut { side: Side, y: F64 }

// Each of the first three scrolls in some windows, and so can cut the details off.
table Part | selector: Str {
  window   | ".reunion"
  cards    | ".cards"
  errand   | ".errand"
  details  | ".details"
  buttons  | ".choices"
}

// The browser scrolls by whole pixels, so an edge can be out by half of one.
const rounding = 0.5
const sign_height = 28.0

fn bottom_of(box: Rect) -> F64 { box.y + box.height }

fn find_cut(boxes: Map<Part, Rect>) -> Cut? {
  (window, cards) = (try boxes.get(:window), try boxes.get(:cards))
  (errand, details) = (try boxes.get(:errand), try boxes.get(:details))
  top = max(window.y, cards.y)
  var bottom = min(bottom_of(window), bottom_of(cards))

  // On a phone, the guest's buttons lie across the bottom of the page.
  if boxes.get(:buttons) is some(bar) and bar.x < details.x { bottom = min(bottom, bar.y) }

  are_cards_below = top + sign_height > bottom
  if are_cards_below or bottom_of(details) > min(bottom, bottom_of(errand)) + rounding {
    Cut { side: :below, y: bottom }
  } else if details.y < max(top, errand.y) - rounding {
    Cut { side: :above, y: top }
  } else {
    none
  }
}

// It shows the whole card if that fits, or else all the details, or at least those that were
// hidden.
fn scroll_toward(side: Side) {
  Landmark.card.scroll_into_view()
  Landmark.details.scroll_into_view()
  hidden = if side == :above { Landmark.details_start } else { Landmark.details_end }
  hidden.scroll_into_view()
}

pub view MoreDetails() {
  var boxes = Map<Part, Rect>()

  action watch(part: Part) {
    overlap if running

    await page.watch_rect(part.selector, found => {
      if found is some(box) { @boxes[part] = box } else { _ = @boxes.swap_remove(part) }
    })
  }

  task watch_all {
    for part in Part.all { watch(part) }
  }

  if find_cut(@boxes) is some(cut) {
    <button
      class="small more {cut.side.name}"
      style.top="{cut.y}px"
      on.click={scroll_toward(cut.side)}
    >
      <Icon name={if cut.side == :above { icons.arrow_up } else { icons.arrow_down }}/>
      "More details"
    </button>
  }
}
