import test_tabs { BrowserTab, css }
import ../testing/steps { offer, open_with_note }

with test_tabs

fn choices(tab: BrowserTab) -> List<Text> { tab.texts(css(".choices button")) }

test "once a note has arrived, the gravy stays off the tray until she goes back to the errand" {
  set_time_limit(2m)
  tab = open_with_note(1, 1)
  offer(tab, "note", 2109)
  tab.click("Walk over")
  expect tab.count(css(".walker .tray")) == 1
  expect tab.count(css(".walker :is(.dish, .envelope)")) == 0
  expect choices(tab) == ["Family", "On the tree"]

  tab.click("Back to the errand")
  expect tab.count(css(".walker .dish")) == 1 and tab.count(css(".walker .envelope")) == 0
  expect choices(tab) == ["Ask the way", "Hand over the gravy", "Family", "On the tree"]
}
