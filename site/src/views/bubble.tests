import test_tabs { BrowserTab, css, wait }
import ../testing/layout { chosen_head, is_in_window, is_inside }
import ../testing/steps { go_to_seat, open_at_errand }

with test_tabs

fn expect_clear_and_whole(tab: BrowserTab) {
  wait(200ms)
  (bubble, tail) = (tab.bounding_box(css(".bubble")), tab.bounding_box(css(".tail")))
  expect not chosen_head(tab).any(part => part.overlaps(bubble) or part.overlaps(tail))
  expect is_inside(bubble, tab.bounding_box(css(".stage"))) and is_in_window(tab, bubble)
  expect not tab.overflows_horizontally(css(".bubble"))
}

test "on a small phone, Naomi's bubble leaves her hair clear" {
  tab = open_at_errand(1, 1)
  (width, height) = each((375, 553), (320, 568))
  tab.resize(width, height)
  go_to_seat(tab, 2500)
  expect tab.texts(css(".bubble")) == ["There you are! I'm your fourth cousin once removed."]
  expect_clear_and_whole(tab)
  tab.click("Ask the way")
  expect tab.texts(css(".bubble")) == ["← You want my fourth cousin once removed!"]
  expect_clear_and_whole(tab)
}

// These guests have the tallest hair, the longest greeting, and the longest directions.
test "at the table, in any window and at any zoom, the bubble is whole and clear of the speaker" {
  set_time_limit(3m)
  (family, errand, seat, asks) =
    each((664, 1, 2503, false), (772, 1, 1626, false), (0, 9, 210, true))
  tab = open_at_errand(family, errand)
  go_to_seat(tab, seat)
  if asks { tab.press("a") }
  for (width, height) in [
    (320, 553), (375, 667), (390, 844), (844, 553), (1024, 640), (1920, 1080),
  ] {
    tab.resize(width, height)
    go_to_seat(tab, seat)
    for turn in [0.0, 20.0, -23.0, -8.0, -1000.0] {
      tab.scroll_by(css(".stage > svg"), 0.0, turn)
      expect_clear_and_whole(tab)
    }
  }
}
