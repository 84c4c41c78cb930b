import test_tabs { BrowserTab, css, wait }
import ../testing/layout { chosen_head, is_in_window }
import ../testing/readings { stars_label }
import ../testing/steps { Input, go_to_seat, open_at_errand }

with test_tabs

fn listed(tab: BrowserTab) -> List<Text> { tab.texts(css(".family-list li")) }
fn press(tab: BrowserTab, name: Str) { tab.click(css(".family-list b", text: name)) }

const no_parents = "No parents are recorded."

const rorys_family: List<Text> = [
  "Floyd Honey father", "Millie Darrow mother", "Nell Nash wife", "Hiro Honey brother",
  "Ruth Honey sister", "Esme Honey sister", "Paul Cohen half-brother", "Sam Cohen half-brother",
  "Jade Honey daughter", "Jill Honey daughter",
]

test "Rory, Millie and Cole list their families, for free" {
  set_time_limit(2m)
  tab = open_at_errand(1, 1)
  go_to_seat(tab, 2123)
  tab.click("Family")
  expect listed(tab) == rorys_family and not tab.is_visible(no_parents)
  expect tab.count(css(".family-list .portrait")) == 10

  press(tab, "Millie Darrow")
  expect tab.texts(css(".chosen .seat-number")) == ["2,132"] and tab.count(css("dialog")) == 0
  tab.click("Family")
  expect listed(tab)[2..4] == ["Floyd Honey former husband", "Cyrus Cohen husband"]
  tab.click("Close")

  go_to_seat(tab, 2226)
  tab.click("Family")
  expect listed(tab) == ["Lara Goodwin wife", "Quinn Vega son", "Sam Vega son"]
  expect tab.is_visible(no_parents)
  tab.press("escape")
  expect stars_label(tab) == "3 of 3 stars"
}

test "her own card lists her family, and her father's list leads back to it" {
  set_time_limit(2m)
  tab = open_at_errand(1, 1)
  tab.click("Family")
  expect tab.is_visible("Your family")
  expect listed(tab) == ["Rory Honey father", "Nell Nash mother", "Jill Honey sister"]
  press(tab, "Rory Honey")
  tab.press("f")
  press(tab, "Jade Honey")
  expect tab.count(css(".welcome")) == 1 and tab.is_visible("Your chair")
}

test "on a small phone, all of Rory's family can be pressed by touch, mouse or keys" {
  set_time_limit(4m)
  input = each(Input.all)
  tab = open_at_errand(1, 1)
  tab.resize(320, 568)
  for place, entry in rorys_family {
    go_to_seat(tab, 2123)
    row = css(".family-list li:nth-child({place + 1}) button")
    match input {
      :finger => {
        tab.tap("Family")
        tab.tap(row)
      }
      :mouse => {
        tab.click("Family")
        tab.click(row)
      }
      :keys => {
        tab.press("f")
        for _ in 0..=place { tab.press("tab") }
        expect is_in_window(tab, tab.bounding_box(row))
        tab.press("enter")
      }
    }

    expect tab.has_text(css(".guest-card h2"), entry.cut_last(' ').0)
  }
}

test "pressing a relative ends with their head in the window, however low it is" {
  set_time_limit(2m)
  tab = open_at_errand(1, 1)
  for (width, height) in [(844, 390), (568, 320), (320, 568)] {
    tab.resize(width, height)
    go_to_seat(tab, 2123)
    tab.click("Family")
    press(tab, "Jill Honey")
    wait(200ms)
    expect tab.texts(css(".chosen .first-name")) == ["Jill"]
    expect chosen_head(tab).all(part => is_in_window(tab, part))
  }
}

test "going Back to another family closes the list" {
  set_time_limit(2m)
  tab = open_at_errand(1, 1)
  tab.click("Another family")
  tab.click("Family")
  expect tab.count(css("dialog")) == 1
  tab.back()
  expect tab.count(css("dialog")) == 0
}
