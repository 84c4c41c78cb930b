import test_tabs { css, open_tab, wait }

with test_tabs

test "the strip goes to either end of the table, and My seat comes back" {
  tab = open_tab("/")
  expect tab.value("Seat along the table") == "2122"
  tab.type("Seat along the table", "1")
  expect tab.texts(css(".seat-number")).first() == "1"
  tab.type("Seat along the table", "2997")
  expect tab.texts(css(".seat-number")).last() == "2,997"
  tab.click("My seat")
  wait(3s)
  expect tab.value("Seat along the table") == "2122" and tab.is_visible("Your chair")
}

test "the strip stops a flight that's under way" {
  tab = open_tab("/")
  tab.click("Show all")
  wait(100ms)
  tab.type("Seat along the table", "500")
  wait(3s)
  expect tab.value("Seat along the table") == "500"
}

test "the player's pin is as far along the strip as her seat is along the table" {
  tab = open_tab("/")
  (strip, pin) = (tab.bounding_box(css(".strip")), tab.bounding_box(css(".pin.yours")))
  expect (pin.x + pin.width / 2.0).is_near(strip.x + strip.width * 2121.5 / 2997.0, 1.0)
}
