import test_tabs { BrowserTab, css, open_tab, wait }
import ../testing/layout { chosen_head, is_in_window }
import ../testing/steps { go_to_seat, open_at_errand }

with test_tabs

test "a search lists the nearest matches first, and Enter walks to the first" {
  set_time_limit(2m)
  tab = open_tab("/")
  tab.type("Find a guest", " jill ")
  expect tab.texts(css(".match b"))[..2] == ["Jill Mensah", "Jill Honey"]
  expect tab.texts(css(".match small"))[..2] == ["your first cousin once removed", "your sister"]

  tab.type("Find a guest", "Wilma Patel")
  tab.press("enter")
  wait(3s)
  expect tab.texts(css(".chosen .first-name")) == ["Wilma"] and tab.value("Find a guest") == ""
  expect tab.texts(css(".relation")) == ["Your great-great-great-great-grandmother"]
}

test "a number finds whoever has that seat, if there is one" {
  tab = open_tab("/")
  tab.type("Find a guest", "2,121")
  expect tab.texts(css(".match b")) == ["Liam Mensah"]
  tab.type("Find a guest", each("0", "2998", "-9223372036854775808", "Zzyzx"))
  expect tab.is_visible("Nobody here has that name or seat.")
}

test "on a phone held sideways, a search ends with Naomi's whole head in the window" {
  set_time_limit(2m)
  tab = open_tab("/")
  tab.set_frame_rate(4)
  tab.resize(844, 390)
  go_to_seat(tab, 2500)
  wait(4s)
  expect tab.texts(css(".chosen .first-name")) == ["Naomi"]
  expect chosen_head(tab).all(part => is_in_window(tab, part))
}

type Way = search | directions | lineage | tree

test "every way of walking to a guest ends with their head and their words in the window" {
  set_time_limit(3m)
  way = each(Way.all)
  tab = open_at_errand(1, 1)
  for (width, height) in [(844, 390), (932, 330), (667, 375), (568, 320), (320, 568)] {
    tab.resize(width, height)
    go_to_seat(tab, 2500)
    tab.press(if way == :tree { "t" } else { "a" })
    tab.scroll_by(css(".overview"), 0.0, 1000.0)
    match way {
      :search => go_to_seat(tab, 759)
      :directions => tab.press_in(css(".said button"), "enter")
      :lineage => tab.press_in(css(".ancestors button:first-child"), "enter")
      :tree => tab.click("Walk over")
    }

    wait(200ms)
    expect chosen_head(tab).all(part => is_in_window(tab, part))
    expect is_in_window(tab, tab.bounding_box(css(".bubble")))
  }
}

fn listed(tab: BrowserTab, typed: Str) -> List<Text> {
  tab.type("Find a guest", typed)
  tab.texts(css(".match b"))
}

fn press_enter(tab: BrowserTab) -> Text {
  tab.press("enter")
  tab.texts(css(".guest-card h2")).join("")
}

test "Lena comes before Elena and Arlo before Barlow, and a surname goes by the nearest" {
  set_time_limit(2m)
  tab = open_at_errand(1, 1)
  expect listed(tab, "lena goodwin") == ["Lena Goodwin", "Elena Goodwin"]
  expect press_enter(tab) == "Lena Goodwin seat 1,148"
  tab.type("Find a guest", "Arlo")
  expect press_enter(tab) == "Arlo Oakes seat 2,183"
  tab.type("Find a guest", "Goodwin")
  expect press_enter(tab) == "Cecil Goodwin seat 2,190"
}

test "the four Adas come before the nearest Adams, however the name is typed" {
  set_time_limit(2m)
  tab = open_at_errand(3, 1)
  for typed in ["Ada", "  ÁDA "] {
    expect listed(tab, typed) == [
      "Ada Bramble", "Ada Baptiste", "Ada Lark", "Ada Dubois", "Adam Nguyen", "Adam Nakano",
      "Adam Wong", "Adam Oakes",
    ]
    expect press_enter(tab) == "Ada Bramble seat 421"
  }
}

test "the player can find herself, which leads back to her own seat" {
  set_time_limit(2m)
  tab = open_at_errand(1, 1)
  go_to_seat(tab, 2500)
  expect listed(tab, "jade honey") == ["Jade Honey"] and tab.texts(css(".match small")) == ["you"]
  expect press_enter(tab) == "You're Jade Honey, and everyone here is family."
  expect tab.value("Seat along the table") == "2122"
}
