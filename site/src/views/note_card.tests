// These use the note's card on a phone. The tests in state/post.tests play notes through.
import test_tabs { css, wait }
import ../testing/layout { chosen_head, is_in_window, unreadable }
import ../testing/readings { stars_drawn }
import ../testing/steps { Input, go_to_seat, open_at_errand, open_with_note, press_by }

with test_tabs

test "on a small phone, a note can be carried by touch, mouse or keys, and each step is in view" {
  set_time_limit(4m)
  input = each(Input.all)
  tab = open_at_errand(1, 7)
  tab.resize(320, 568)
  go_to_seat(tab, 2225)
  for label in ["Notes", "Pick up note 2"] { press_by(tab, input, label) }
  expect unreadable(tab, "h2") == 0
  for label in ["Mark them on the tree", "Spell it out"] { press_by(tab, input, label) }
  expect stars_drawn(tab) == 1 and unreadable(tab, ".spelled-out") == 0
  press_by(tab, input, "Hand over the note")
  expect tab.count(css(".chain li")) == 6 and unreadable(tab, ".chain li, footer") == 0
  press_by(tab, input, "Back to the errand")
  expect tab.is_visible("Errand 7 of 8") and unreadable(tab, "h2") == 0
}

test "on a phone held sideways, the writer's name leads to her face" {
  set_time_limit(2m)
  tab = open_with_note(1, 2)
  tab.resize(844, 390)
  tab.scroll_by(css(".overview"), 0.0, 1000.0)
  tab.click(css(".errand h2 button"))
  wait(200ms)
  expect tab.texts(css(".chosen .first-name")) == ["Leah"]
  expect chosen_head(tab).all(part => is_in_window(tab, part))
}
