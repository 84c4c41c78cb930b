import test_tabs { BrowserTab, css, wait }
import ./helpers { chosen_head, go_to_seat, is_in_window, is_inside, open_at_errand }

with test_tabs

fn expect_clear_and_whole(tab: BrowserTab) {
  wait(200ms)
  (bubble, tail) = (tab.bounding_box(css(".bubble")), tab.bounding_box(css(".tail")))
  expect not chosen_head(tab).any(part => part.overlaps(bubble) or part.overlaps(tail))
  expect is_inside(bubble, tab.bounding_box(css(".stage"))) and is_in_window(tab, bubble)
  expect not tab.overflows_horizontally(css(".bubble"))
}

test "on a small phone, Naomi's bubble leaves her hair clear" {
  tab = open_at_errand(1, 1)
  (width, height) = each((375, 553), (320, 568))
  tab.resize(width, height)
  go_to_seat(tab, 2500)
  expect tab.texts(css(".bubble")) == ["There you are! I'm your fourth cousin once removed."]
  expect_clear_and_whole(tab)
  tab.click("Ask the way")
  expect tab.texts(css(".bubble")) == ["← You want my fourth cousin once removed!"]
  expect_clear_and_whole(tab)
}
