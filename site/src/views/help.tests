import test_tabs { css, open_blank_tab }
import ./helpers { is_in_window, is_inside }

with test_tabs

const box = "Leave out colors"

type Hand = finger | mouse | keys

test "on a small phone, the box needs no scrolling, and works by touch, mouse or keys" {
  set_time_limit(2m)
  hand = each(Hand.all)
  tab = open_blank_tab()
  if hand == :finger { tab.add_touch_screen() }
  tab.resize(320, 568)
  tab.visit("/")
  tab.press("?")
  parts = tab.bounding_boxes(css(".colors > *"))
  expect parts.size == 3 and tab.has_text(css(".colors"), "the color of anyone's clothes or hair.")
  for part in parts {
    expect is_inside(part, tab.bounding_box(css(".help"))) and is_in_window(tab, part)
  }

  if hand == :keys { tab.press("tab") }
  for is_wanted in [true, false] {
    match hand {
      :finger => tab.tap(css("#colors-effect"))
      :mouse => tab.click(box)
      :keys => tab.press("space")
    }

    expect tab.is_checked(box) == is_wanted
    expect tab.has_text(css(".details"), "is wearing blue") == not is_wanted
  }
}
