// A delivery scrolls its card into view, as `DeliveredFooter` in card.stet does.
import test_tabs { BrowserTab, css, open_blank_tab }
import ../rules/notes
import ../rules/reunion { generate }
import ../testing/layout { is_phone, unreadable }
import ../testing/readings { stars_drawn }
import ../testing/steps {
  go_to_guest, go_to_seat, offer, open_at_errand, open_with_note, put_note_in_hand, skip_to_errand,
}

with test_tabs

test "on a small phone, a delivery leaves the note and the toast clear of the guest's buttons" {
  set_time_limit(2m)
  tab = open_at_errand(1, 8)
  tab.resize(320, 553)
  go_to_guest(tab, "Hal Tan")
  tab.click("Hand over the cake")
  expect tab.is_visible("Carry Hal's note") and unreadable(tab, "footer") == 0
}

test "on a phone, Cole's note shows whole once Molly has it" {
  set_time_limit(2m)
  tab = open_with_note(1, 5)
  tab.resize(390, 844)
  offer(tab, "note", 2210)
  expect tab.is_visible("Delivered!") and stars_drawn(tab) == 3
  expect unreadable(tab, "h2, .stars, .chain li, footer button") == 0
}

// On a phone, the card has the room that the guest's buttons leave to the cards. In a wider window,
// the page can scroll to give it all the height that there is.
fn has_room_for_card(tab: BrowserTab) -> Bool {
  window = tab.bounding_box(css("main"))
  card = tab.bounding_box(css(".errand"))
  if not is_phone(tab) { return card.height <= window.height }
  cards = min(tab.bounding_box(css(".cards")).height, window.height)
  card.height <= cards - tab.bounding_box(css(".choices")).height
}

fn expect_delivery_to_show(tab: BrowserTab) {
  expect tab.is_visible("Delivered!") and tab.is_focused(css(".errand .primary"))
  expect unreadable(tab, ".primary") == 0
  if has_room_for_card(tab) { expect unreadable(tab, "header, h2, p, li, footer") == 0 }
}

fn scroll_to_top(tab: BrowserTab) {
  for _ in 0..2 { tab.scroll_by(css(".cards"), 0.0, -2000.0) }
}

const delivery_windows = [
  (390, 844), (375, 667), (360, 640), (320, 553), (667, 375), (320, 200), (844, 390), (760, 640),
  (1024, 640),
]

test "a delivered card shows whole wherever there's room, and its button shows anywhere" {
  set_time_limit(5m)
  (is_note, family, number) = each((false, 1, 8), (true, 1, 5), (true, 237, 14))
  is_touched = each(false, true)
  party = generate(family)
  note = notes.note(party, Size(number - 1)) else panic("there's no such note")
  seat_number = party.seat(if is_note { note.reader } else { note.writer }) + 1

  tab = open_blank_tab()
  if is_touched { tab.add_touch_screen() }
  tab.set_reduced_motion(true)
  tab.visit("/?family={family}")
  for (width, height) in delivery_windows {
    tab.resize(width, height)

    // A search leaves the card above what shows, and scrolling back up may leave it below.
    for is_scrolled_up in [false, true] {
      skip_to_errand(tab, family, if is_note { number + 1 } else { number })
      if is_note { put_note_in_hand(tab, family, number) }
      go_to_seat(tab, seat_number)
      if is_scrolled_up { scroll_to_top(tab) }
      tab.press("g")
      expect_delivery_to_show(tab)
    }
  }
}
