import test_tabs { BrowserTab, css, open_blank_tab }
import ../testing/layout { is_in_window, is_inside }
import ../testing/steps { Input, go_to_seat, open_at_errand }

with test_tabs

const box = "Leave out colors"

test "on a small phone, the box needs no scrolling, and works by touch, mouse or keys" {
  set_time_limit(2m)
  input = each(Input.all)
  tab = open_blank_tab()
  if input == :finger { tab.add_touch_screen() }
  tab.resize(320, 568)
  tab.visit("/")
  tab.press("?")
  parts = tab.bounding_boxes(css(".colors > *"))
  expect parts.size == 3 and tab.has_text(css(".colors"), "the color of anyone's clothes or hair.")
  for part in parts {
    expect is_inside(part, tab.bounding_box(css(".help"))) and is_in_window(tab, part)
  }

  if input == :keys { tab.press("tab") }
  for is_wanted in [true, false] {
    match input {
      :finger => tab.tap(css("#colors-effect"))
      :mouse => tab.click(box)
      :keys => tab.press("space")
    }

    expect tab.is_checked(box) == is_wanted
    expect tab.has_text(css(".details"), "is wearing blue") == not is_wanted
  }
}

fn relation_at(tab: BrowserTab, seat_number: Int) -> List<Text> {
  go_to_seat(tab, seat_number)
  tab.texts(css(".guest-card h2, .relation"))
}

test "a sister-in-law's mother gives a distant tie, and the help says why" {
  set_time_limit(2m)
  tab = open_at_errand(13, 1)
  expect relation_at(tab, 848) == ["Poppy Costa seat 848", "Your sister-in-law"]
  expect relation_at(tab, 1927) == ["Eliza Park seat 1,927", "Your fourth cousin once removed"]
  tab.click("How to play")
  for words in [
    "A marriage counts only at either end of a tie, and never in its middle.",
    "the chain to your brother's wife's mother doesn't count",
  ] {
    expect tab.has_text(css(".help"), words)
  }
}
