import test_tabs { css, open_tab }
import ../testing/layout { is_in_window, is_inside }
import ../testing/steps { save_progress }

with test_tabs

test "every dialog opens at its top, in any window" {
  set_time_limit(3m)
  button = each("Stand for the toast", "Notes", "Family", "How to play")
  tab = open_tab("/")
  save_progress(tab, 1, 8, [3, 3, 3, 3, 3, 3, 3, 3])
  for (width, height) in [
    (320, 568), (375, 667), (844, 390), (320, 200), (1280, 500), (1400, 840),
  ] {
    tab.resize(width, height)
    tab.press_in(button, "enter")
    heading = tab.bounding_box(css("dialog h2"))
    expect is_inside(heading, tab.bounding_box(css("dialog"))) and is_in_window(tab, heading)
    tab.scroll_by(css("dialog"), 0.0, 2000.0)
    tab.press("escape")
  }
}
