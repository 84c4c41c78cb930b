import test_tabs { BrowserTab, css, open_tab, wait }

with test_tabs

const picture = `.stage > svg`

fn first_seat(tab: BrowserTab) -> Int {
  tab.texts(css(".seat-number"))[0].replace(",", "").to_int() else panic("not a number")
}

// At this size, a seat is 100 pixels wide.
fn open() -> BrowserTab {
  tab = open_tab("/")
  tab.resize(1200, 750)
  tab
}

test "a drag moves along the table by as many seats as the pointer passed" {
  tab = open()
  start = first_seat(tab)
  tab.point_at(css(picture), 900.0, 60.0)
  tab.pointer_down()
  tab.point_at(css(picture), 400.0, 60.0)
  wait(500ms)
  tab.pointer_up()
  tab.point_at(css(picture), 100.0, 60.0)
  wait(1s)
  expect first_seat(tab) == start + 5
}

test "a touch that's interrupted lets go of the table" {
  tab = open()
  start = first_seat(tab)
  tab.finger_down(css(picture), 400.0, 60.0)
  tab.finger_move(css(picture), 600.0, 60.0)
  tab.cancel_touch()
  tab.finger_down(css(picture), 400.0, 60.0)
  tab.finger_move(css(picture), 700.0, 60.0)
  expect first_seat(tab) == start - 5
}

test "quick presses of Zoom out add up, and far off the faces become a crowd" {
  tab = open()
  expect tab.count(css(".place")) == 13
  tab.click("Zoom out")
  tab.click("Zoom out")
  wait(2s)
  expect tab.count(css(".place")) == 49
  tab.click("Zoom out")
  wait(2s)
  expect tab.count(css(".place")) == 0 and tab.count(css(".stretch")) > 0
}

test "a pinch zooms out, and lifting the fingers greets nobody" {
  tab = open()
  tab.finger_down(css(picture), 400.0, 180.0, finger: 1)
  tab.finger_down(css(picture), 800.0, 180.0, finger: 2)
  tab.finger_move(css(picture), 500.0, 180.0, finger: 1)
  tab.finger_move(css(picture), 700.0, 180.0, finger: 2)
  wait(500ms)
  tab.finger_up(finger: 1)
  tab.finger_up(finger: 2)
  expect tab.count(css(".place")) == 25 and tab.count(css(".tree")) == 1
  expect tab.count(css(".relation")) == 0
}

test "the wheel zooms, and turned sideways it pans" {
  tab = open()
  start = first_seat(tab)
  tab.scroll_by(css(picture), 300.0, 0.0)
  expect first_seat(tab) == start + 3 and tab.count(css(".place")) == 13
  tab.scroll_by(css(picture), 0.0, 300.0)
  expect tab.count(css(".place")) > 14
}

test "a finger that was on the table when the family changed doesn't stop later taps" {
  tab = open()
  tab.click("Another family")
  tab.finger_down(css(picture), 400.0, 60.0, finger: 2)
  tab.back()
  tab.finger_move(css(".cards"), 400.0, 60.0, finger: 2)
  tab.finger_up(finger: 2)
  tab.tap("Rory Honey")
  expect tab.texts(css(".relation")) == ["Your father"]
}
