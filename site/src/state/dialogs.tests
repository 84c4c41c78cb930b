import test_tabs { css, open_tab }
import ../testing/steps { save_progress, skip_to_errand }

with test_tabs

test "going Back to another family closes Notes, and leaves How to play open" {
  set_time_limit(2m)
  (button, stays_open) = each(("Notes", false), ("How to play", true))
  tab = open_tab("/")
  for label in ["Another family", button] { tab.click(label) }
  expect tab.count(css("dialog")) == 1
  tab.back()
  expect tab.count(css("dialog")) == if stays_open { 1 } else { 0 }
}

test "the toast belongs to its family, so it goes with Back and returns with Forward" {
  set_time_limit(2m)
  tab = open_tab("/")
  tab.click("Another family")
  seed = tab.address().cut('=').1?.to_int() else panic("the address has no family")
  save_progress(tab, seed, 8, List.filled(8, 3))
  tab.click("Stand for the toast")
  tab.back()
  expect tab.count(css("dialog")) == 0
  for label in ["Notes", "Close"] { tab.click(label) }
  tab.forward()
  expect tab.is_visible("Serve seconds")
}

test "the toast closes when another tab goes on to the next errand" {
  tab = open_tab("/")
  save_progress(tab, 1, 8, List.filled(8, 3))
  tab.click("Stand for the toast")
  skip_to_errand(tab, 1, 9)
  expect tab.is_visible("Errand 9") and tab.count(css("dialog")) == 0
}
