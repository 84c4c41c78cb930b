// On a laptop, an errand or a note with up to six details has to show whole.
import test_tabs { css, open_tab }
import ../testing/layout { unreadable }
import ../testing/readings { heading }
import ../testing/steps { open_at_errand, open_with_note, press_colors_box, skip_to_errand }

with test_tabs

test "all four details of the pie's errand show on a small laptop" {
  tab = open_at_errand(1, 7)
  tab.resize(1024, 640)
  expect heading(tab) == "Take the pie to your fourth cousin"
  expect tab.texts(css(".errand li")) == [
    "wears glasses 71 left",
    "has blond hair 10 left",
    "is a grandchild of Olga Varga 2 left",
    "is wearing orange 1 left",
  ]
  expect unreadable(tab, "h2, li") == 0 and not tab.is_visible("More details")
}

// These are on each side of where the layout changes, and of where the card stops growing.
const laptop_windows = [
  (1024, 640), (1024, 700), (1099, 640), (1100, 640), (1280, 720), (1920, 1080),
]

test "on a laptop, every errand of a first meal shows whole if it has up to six details" {
  set_time_limit(3m)
  family = each(1..=12)
  tab = open_tab("/?family={family}")
  tab.resize(1024, 640)
  for number in 1..=8 {
    skip_to_errand(tab, family, number)
    expect tab.is_visible("Errand {number} of 8")
    if tab.count(css(".errand li")) <= 6 { expect unreadable(tab, "header, h2, p, li") == 0 }
  }
}

// These have the longest headings and details of the first 40 errands in families 0 to 999.
test "the wordiest errands of up to six details show whole on any laptop" {
  set_time_limit(3m)
  (family, number) = each((2, 2), (43, 6), (107, 30), (546, 14), (621, 8), (878, 36), (921, 17))
  tab = open_at_errand(family, number)
  tab.press("left")
  expect tab.count(css(".errand li")) is 5 | 6
  for (width, height) in laptop_windows {
    tab.resize(width, height)
    expect unreadable(tab, "header, h2, p, li") == 0
  }
}

// These have the longest headings and details of the first 24 notes in families 0 to 317.
test "the wordiest notes of up to six details show whole on any laptop, and spelled out too" {
  set_time_limit(3m)
  (family, number) = each((96, 9), (192, 19), (227, 21), (237, 14), (246, 24), (311, 18))
  tab = open_with_note(family, number)
  tab.press("left")
  expect tab.count(css(".errand li")) is 5 | 6
  for (width, height) in laptop_windows {
    tab.resize(width, height)
    expect unreadable(tab, "header, h2, p, li") == 0
  }

  tab.resize(1024, 640)
  tab.click("Spell it out")
  expect unreadable(tab, "li, .spelled-out") == 0
}

// These are the wordiest of the same errands and notes, once their colors are left out.
test "without colors, up to six details still show whole on any laptop" {
  set_time_limit(3m)
  (is_note, family, number) = each(
    (false, 145, 33),
    (false, 560, 8),
    (false, 276, 38),
    (true, 69, 15),
    (true, 233, 24),
    (true, 261, 24),
  )
  tab = if is_note { open_with_note(family, number) } else { open_at_errand(family, number) }
  press_colors_box(tab)
  tab.press("left")
  expect tab.count(css(".errand li")) == 6
  for (width, height) in laptop_windows {
    tab.resize(width, height)
    expect unreadable(tab, "header, h2, p, li") == 0
  }
}
