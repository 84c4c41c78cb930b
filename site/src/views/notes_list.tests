import test_tabs { BrowserTab, css }
import ../testing/readings { stars_drawn }
import ../testing/steps { go_to_seat, offer, open_at_errand, pick_up_note, save_progress }

with test_tabs

fn column(tab: BrowserTab, nth: Int) -> List<Text> {
  tab.texts(css("tbody tr > :nth-child({nth})"))
}

fn stars_at(tab: BrowserTab, row: Int, nth: Int) -> Int {
  tab.count(css("tbody tr:nth-child({row}) > :nth-child({nth}) .stars > :not(.lost)"))
}

test "a new game has nothing to pick up" {
  set_time_limit(2m)
  tab = open_at_errand(1, 1)
  tab.click("Notes")
  expect tab.texts(css("dialog button")) == ["Close"]
  expect tab.has_text(css("dialog"), "There's nothing to pick up yet.")
}

test "the list has each dish with its guest and stars, and totals the notes that have arrived" {
  set_time_limit(2m)
  tab = open_at_errand(1, 1)
  save_progress(tab, 1, 6, [1, 3, 2, 3, 1])
  for (number, seats) in [
    (1, [2109][..]),
    (5, [2123, 2210][..]),
    (3, [2123][..]),
    (2, [2123][..]),
  ] {
    tab.press("n")
    tab.press_in("Pick up note {number}", "enter")
    for seat in seats {
      go_to_seat(tab, seat)
      tab.press("g")
    }
  }

  tab.click("Notes")
  expect column(tab, 1) == ["1. bread", "2. gravy", "3. tea", "4. flowers", "5. peas"]
  expect column(tab, 2)[..2] == ["Liam Mensah", "Leah Patel"] and column(tab, 2)[4] == "Cole Vega"
  expect List.filled_by(5, row => stars_at(tab, row + 1, 3)) == [1, 3, 2, 3, 1]
  expect List.filled_by(5, row => stars_at(tab, row + 1, 4)) == [3, 0, 0, 0, 2]
  expect column(tab, 4)[1] == "In hand"
  expect tab.texts(css("tbody button")) == ["Pick up note 3", "Pick up note 4"]
  expect tab.texts(css(".total")) == ["2 notes delivered, for 5 stars."]
  tab.click("Pick up note 3")
  expect stars_drawn(tab) == 2
}

test "a long meal's last note can be picked up" {
  set_time_limit(2m)
  tab = open_at_errand(1, 31)
  tab.click("Notes")
  tab.click("Next page")
  tab.click("Pick up note 30")
  expect tab.is_visible("Note 30")
}

test "the cake's note can be carried before the toast, which counts only errands" {
  set_time_limit(2m)
  tab = open_at_errand(1, 1)
  save_progress(tab, 1, 8, [3, 2, 3, 3, 1, 3, 2, 3])
  tab.click(css(".errand footer button:first-child"))
  expect tab.is_visible("Note 8")
  pick_up_note(tab, 1)
  offer(tab, "note", 2109)
  tab.click("Back to the errand")
  tab.click("Stand for the toast")
  expect tab.texts(css(".total")) == ["2,997 glasses are raised. You earned 20 of 24 stars."]
}
