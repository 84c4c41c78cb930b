import test_tabs { css }
import ../testing/steps { offer, open_at_errand, pick_up_note }

with test_tabs

test "a dish's stars and a note's each have their own tip, on the card and under Notes" {
  set_time_limit(2m)
  of_dish = "Each wrong guest costs a star, and so does every second question."
  of_note = "Each wrong guest costs a star, and so does each hint."
  tab = open_at_errand(1, 2)
  expect tab.attribute(css(".errand .stars"), "data-tip") == of_dish
  pick_up_note(tab, 1)
  expect tab.attribute(css(".errand .stars"), "data-tip") == of_note
  offer(tab, "note", 2109)
  tab.click("Notes")
  expect tab.attribute(css("tbody tr > :nth-child(3) .stars"), "data-tip") == of_dish
  expect tab.attribute(css("tbody tr > :nth-child(4) .stars"), "data-tip") == of_note
}
