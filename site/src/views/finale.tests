import test_tabs { BrowserTab, css, open_blank_tab, open_tab }
import ../testing/layout { is_in_window, is_inside }
import ../testing/steps { go_to_seat, save_progress, skip_to_errand }

with test_tabs

// The cake has just been delivered.
fn at_the_toast() -> BrowserTab {
  tab = open_tab("/")
  save_progress(tab, 1, 8, [3, 2, 3, 3, 1, 3, 2, 3])
  tab.click("Stand for the toast")
  tab
}

test "the toast adds up the stars, and lists who got each dish" {
  tab = at_the_toast()
  expect tab.texts(css(".total")) == ["2,997 glasses are raised. You earned 20 of 24 stars."]
  expect tab.texts(css("dialog li b"))[..2] == ["Liam Mensah", "Leah Patel"]
  expect tab.texts(css("dialog li small"))[..3]
    == ["first cousin", "second cousin once removed", "great-aunt"]
}

test "the errands go on after the toast" {
  tab = at_the_toast()
  tab.press("escape")
  tab.click("Stand for the toast")
  tab.click("Serve seconds")
  expect tab.is_visible("Errand 9") and tab.count(css("dialog")) == 0
  expect tab.count(css(".walker .dish")) == 1
}

test "another family starts at its own first errand, and Back returns to this one" {
  tab = at_the_toast()
  tab.click("Meet another family")
  expect tab.is_visible("Errand 1 of 8")
    and tab.is_visible("Your chair")
    and not tab.is_visible("Liam Mensah")
  tab.back()
  expect tab.is_visible("Errand 9") and tab.is_visible("Liam Mensah")
}

test "the whole meal can be served by asking the way" {
  set_time_limit(5m)
  tab = open_tab("/")
  tab.set_frame_rate(1)
  tab.click("Rory Honey")
  for number in 1..=8 {
    expect tab.is_visible("Errand {number} of 8")
    tab.click("Ask the way")
    while tab.count(css(".said button")) == 1 {
      tab.click(css(".said button"))
      tab.click("Ask the way")
    }

    tab.click(css(".choices .primary"))
    expect tab.is_visible("Delivered!")
    tab.click(if number < 8 { "Next errand" } else { "Stand for the toast" })
  }

  expect tab.is_visible("A toast to Jade!")
}

fn shows(tab: BrowserTab, target: Str) -> Bool {
  box = tab.bounding_box(target)
  is_inside(box, tab.bounding_box(css("dialog"))) and is_in_window(tab, box)
}

test "on a phone, the toast opens at the total, and seconds can be served by touch or keys" {
  set_time_limit(3m)
  (width, height) = each((375, 667), (320, 568), (844, 390))
  is_touched = each(true, false)
  tab = open_blank_tab()
  if is_touched { tab.add_touch_screen() }
  tab.set_reduced_motion(true)
  tab.resize(width, height)
  tab.visit("/")
  skip_to_errand(tab, 1, 8)
  for seat in [906, 905, 907] {
    go_to_seat(tab, seat)
    tab.press("g")
  }

  if is_touched { tab.tap("Stand for the toast") } else { tab.press("enter") }
  expect tab.texts(css("dialog h2, .total"))
    == ["A toast to Jade!", "2,997 glasses are raised. You earned 22 of 24 stars."]
  expect shows(tab, css("dialog h2")) and shows(tab, css(".total"))
  expect tab.texts(css("dialog li:last-child .stars")) == ["★☆☆"]

  if is_touched {
    tab.tap("Serve seconds")
  } else {
    for key in ["shift+tab", "tab"] { tab.press(key) }
    expect shows(tab, "Serve seconds")
    tab.press("enter")
  }

  expect tab.is_visible("Errand 9") and tab.count(css("dialog")) == 0
}
