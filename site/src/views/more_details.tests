import test_tabs { BrowserTab, css, wait }
import ../testing/layout { is_in_window, unreadable }
import ../testing/steps {
  Input, go_to_seat, open_at_errand, open_with_note, press_by, press_colors_box,
}

with test_tabs

const sign = "More details"

test "a phone that cuts off the gravy's details says so, and a laptop shows all six" {
  tab = open_at_errand(2, 2)
  tab.resize(1024, 640)
  expect tab.texts(css(".errand li"))[5..] == ["has curly hair 1 left"]
  expect unreadable(tab, "li") == 0 and not tab.is_visible(sign)

  tab.resize(320, 568)
  tab.press("left")
  expect unreadable(tab, "h2") == 0 and unreadable(tab, "li:last-child") == 1
  expect tab.is_visible(sign)
  tab.click(sign)
  expect unreadable(tab, "li") == 0 and not tab.is_visible(sign)
}

// Returns whether there's a sign.
fn expect_true_sign(tab: BrowserTab) -> Bool {
  wait(100ms)
  expect tab.is_visible(sign) == (unreadable(tab, "li") > 0)
  if not tab.is_visible(sign) { return false }
  box = tab.bounding_box(sign)
  expect is_in_window(tab, box)
  expect tab.count(css(".choices")) == 0 or not box.overlaps(tab.bounding_box(css(".choices")))
  true
}

// These errands have two, six and eight details.
test "in any window, however it's scrolled, the sign shows just when a detail doesn't" {
  set_time_limit(3m)
  (family, number) = each((1, 1), (2, 2), (664, 19))
  (width, height) = each((320, 568), (390, 844), (667, 375), (844, 390), (760, 640), (1024, 640))
  tab = open_at_errand(family, number)
  tab.resize(width, height)
  _ = expect_true_sign(tab)
  tab.press("left")
  for distance in [0.0, 40.0, 2000.0, 2000.0, -90.0, -2000.0, -2000.0] {
    tab.scroll_by(css(".errand"), 0.0, distance)
    _ = expect_true_sign(tab)
  }

  go_to_seat(tab, 2500)
  if expect_true_sign(tab) { tab.click(sign) }
  expect not expect_true_sign(tab)
}

test "when a search has scrolled a phone's errand away, the sign points up at it" {
  tab = open_at_errand(2, 2)
  tab.resize(320, 568)
  tab.press("left")
  expect expect_true_sign(tab) and tab.count(css(".more.below")) == 1
  go_to_seat(tab, 2500)
  expect expect_true_sign(tab) and tab.count(css(".more.above")) == 1
  expect not tab.bounding_box(sign).overlaps(tab.bounding_box(css(".guest-card h2")))
}

test "the sign leads to every detail by touch, mouse or keys, even if they can't all show at once" {
  set_time_limit(2m)
  input = each(Input.all)
  tab = open_at_errand(664, 19)
  tab.resize(320, 180)
  tab.press("left")

  var seen = Set<Int>()
  for _ in 0..2 {
    expect expect_true_sign(tab)
    press_by(tab, input, sign, most_tabs: 12)
    expect expect_true_sign(tab)
    for i, detail in tab.bounding_boxes(css(".errand li")) {
      is_clear = unreadable(tab, "li:nth-child({i + 1})") == 0
      if is_clear and not detail.overlaps(tab.bounding_box(sign)) { _ = seen.add(i) }
    }
  }

  expect seen.size == 8
}

test "Leah's note shows whole on a small laptop once it's spelled out, and a phone has the sign" {
  set_time_limit(2m)
  tab = open_with_note(1, 2)
  tab.resize(1024, 640)
  go_to_seat(tab, 2210)
  tab.click("Spell it out")
  expect unreadable(tab, "header, h2, p, li, button") == 0 and not tab.is_visible(sign)

  tab.resize(320, 568)
  expect expect_true_sign(tab)
  tab.click(sign)
  expect not expect_true_sign(tab)
}

// This window has room for three of the cake's details, but not for four.
test "the sign comes and goes as the box makes a phone's details longer or shorter" {
  set_time_limit(2m)
  tab = open_at_errand(1, 8)
  tab.resize(320, 590)
  tab.press("left")
  for is_cut_off in [true, false, true] {
    expect expect_true_sign(tab) == is_cut_off
    press_colors_box(tab)
  }
}

test "in any window, the sign shows just when one of a note's eight details doesn't" {
  set_time_limit(3m)
  (width, height) = each((320, 568), (844, 390), (760, 640))
  tab = open_with_note(40, 6)
  tab.resize(width, height)
  tab.press("left")
  tab.click("Spell it out")
  expect tab.count(css(".errand li")) == 8 and unreadable(tab, ".spelled-out") == 0
  for distance in [0.0, 2000.0, -90.0, -2000.0, -2000.0] {
    tab.scroll_by(css(".errand"), 0.0, distance)
    _ = expect_true_sign(tab)
  }
}
