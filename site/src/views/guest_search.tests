import test_tabs { css, open_tab, wait }

with test_tabs

test "a search lists the nearest matches first, and Enter walks to the first" {
  set_time_limit(2m)
  tab = open_tab("/")
  tab.type("Find a guest", " jill ")
  expect tab.texts(css(".match b"))[..2] == ["Jill Mensah", "Jill Honey"]
  expect tab.texts(css(".match small"))[..2] == ["your first cousin once removed", "your sister"]

  tab.type("Find a guest", "Wilma Patel")
  tab.press("enter")
  wait(3s)
  expect tab.texts(css(".chosen .first-name")) == ["Wilma"] and tab.value("Find a guest") == ""
  expect tab.texts(css(".relation")) == ["Your great-great-great-great-grandmother"]
}

test "a number finds whoever has that seat, if there is one" {
  tab = open_tab("/")
  tab.type("Find a guest", "2,121")
  expect tab.texts(css(".match b")) == ["Liam Mensah"]
  tab.type("Find a guest", each("0", "2998", "-9223372036854775808", "Zzyzx"))
  expect tab.is_visible("Nobody here has that name or seat.")
}
