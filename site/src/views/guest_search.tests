import test_tabs { css, open_tab, wait }
import ./helpers { chosen_head, go_to_seat, is_in_window, open_at_errand }

with test_tabs

test "a search lists the nearest matches first, and Enter walks to the first" {
  set_time_limit(2m)
  tab = open_tab("/")
  tab.type("Find a guest", " jill ")
  expect tab.texts(css(".match b"))[..2] == ["Jill Mensah", "Jill Honey"]
  expect tab.texts(css(".match small"))[..2] == ["your first cousin once removed", "your sister"]

  tab.type("Find a guest", "Wilma Patel")
  tab.press("enter")
  wait(3s)
  expect tab.texts(css(".chosen .first-name")) == ["Wilma"] and tab.value("Find a guest") == ""
  expect tab.texts(css(".relation")) == ["Your great-great-great-great-grandmother"]
}

test "a number finds whoever has that seat, if there is one" {
  tab = open_tab("/")
  tab.type("Find a guest", "2,121")
  expect tab.texts(css(".match b")) == ["Liam Mensah"]
  tab.type("Find a guest", each("0", "2998", "-9223372036854775808", "Zzyzx"))
  expect tab.is_visible("Nobody here has that name or seat.")
}

test "on a phone held sideways, a search ends with Naomi's whole head in the window" {
  set_time_limit(2m)
  tab = open_tab("/")
  tab.set_frame_rate(4)
  tab.resize(844, 390)
  go_to_seat(tab, 2500)
  wait(4s)
  expect tab.texts(css(".chosen .first-name")) == ["Naomi"]
  expect chosen_head(tab).all(part => is_in_window(tab, part))
}
