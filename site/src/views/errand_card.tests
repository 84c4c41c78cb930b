// In the first family the bread is for Liam Mensah, who sits just to the left of the player.
import test_tabs { css, open_tab, wait }
import ../testing/readings { heading, reply, stars_label }
import ../testing/steps { go_to_guest, open_wide, skip_to_errand }

with test_tabs

test "the errand narrows nine first cousins down to one" {
  tab = open_wide()
  expect heading(tab) == "Take the bread to your first cousin"
  expect tab.is_visible("You have 9.")
  expect tab.texts(css(".errand li")) == ["is wearing blue 2 left", "has a Roman nose 1 left"]
}

test "a long errand shows all six of its details, and the last leaves one guest" {
  tab = open_tab("/?family=76")
  skip_to_errand(tab, 76, 7)
  expect heading(tab) == "Take the pie to your fourth cousin"
  expect tab.is_visible("You have 197.")
  expect tab.texts(css(".errand li")) == [
    "has straight hair 40 left",
    "has a pointed nose 14 left",
    "is a grandchild of Hattie Olsen 4 left",
    "is a woman 3 left",
    "has no glasses 2 left",
    "is wearing purple 1 left",
  ]
}

test "the right guest takes the dish, and the next errand is the gravy" {
  tab = open_wide()
  tab.click("Liam Mensah")
  expect tab.has_text(css(".looks"), "In blue.") and tab.has_text(css(".looks"), "a Roman nose")
  tab.click("Hand over the bread")
  expect tab.is_visible("Liam Mensah, your first cousin, has the bread.")
  expect stars_label(tab) == "3 of 3 stars" and not tab.is_visible("Ask the way")
  tab.double_click("Next errand")
  expect heading(tab) == "Take the gravy to your second cousin once removed"
  expect tab.is_visible("Errand 2 of 8") and tab.is_visible("Ask the way")
}

test "a wrong guest says why, and costs one star however often they're offered it" {
  tab = open_wide()
  tab.click("Rory Honey")
  tab.double_click("Hand over the bread")
  expect reply(tab) == "“I'm your father, and that's for your first cousin.”"
  expect stars_label(tab) == "2 of 3 stars"

  tab.click("Ask the way")
  expect reply(tab).starts_with("“You want my nephew, a few chairs to the left.")
  tab.click("Hand over the bread")
  expect reply(tab) == "“I'm your father, and that's for your first cousin.”"
  expect stars_label(tab) == "2 of 3 stars"
}

test "directions lead from guest to guest, and the second question costs a star" {
  tab = open_wide()
  tab.click("Xavi Kovac")
  tab.click("Ask the way")
  expect tab.texts(css(".bubble")) == ["← You want my first cousin once removed!"]
  expect reply(tab).ends_with("Ask my great-aunt Esme. He's her son.”")
    and stars_label(tab) == "3 of 3 stars"
  tab.click("Go to Esme")
  wait(3s)
  tab.click("Ask the way")
  expect reply(tab) == "“You want my son Liam, 9 seats to the right.”"
    and stars_label(tab) == "2 of 3 stars"
  tab.click("Go to Liam")
  tab.click("Hand over the bread")
  expect tab.is_visible("Delivered!") and stars_label(tab) == "2 of 3 stars"
}

test "marks show every first cousin, and go when the dish arrives" {
  tab = open_wide()
  tab.click("Liam Mensah")
  tab.click("Mark them on the tree")
  wait(3s)
  expect (tab.attribute(css(".marks"), "d") else "").bytes.count(letter => letter == 'M') == 8
  expect tab.texts(css(".relative:has(.glow)")) == ["Liam"]
  tab.click("Walk over")
  wait(3s)
  expect tab.texts(css(".marked .first-name")) == ["Umar", "Liam"]
  tab.click("Hand over the bread")
  expect tab.count(css(".marked")) == 0
}

test "no number of questions or wrong guests delivers the dish, and the target still can" {
  tab = open_wide()
  for _ in 0..10 {
    for key in ["right", "a", "g"] { tab.press(key) }
    expect tab.is_visible("Take the bread to your first cousin")
  }

  go_to_guest(tab, "Liam Mensah")
  tab.click("Ask the way")
  expect not tab.is_visible("Delivered!")
  tab.click("Hand over the bread")
  expect tab.is_visible("Delivered!") and stars_label(tab) == "1 of 3 stars"
}

test "a first cousin who doesn't fit the details can't take the bread" {
  tab = open_wide()
  tab.click("Umar Mensah")
  tab.click("Hand over the bread")
  expect reply(tab) == "“Close, but that's for someone who is wearing blue.”"
  expect tab.is_visible("Take the bread to your first cousin")
    and stars_label(tab) == "2 of 3 stars"
}

test "the twenty-fifth errand is its own, and directions lead to its target" {
  set_time_limit(2m)
  tab = open_tab("/")
  tab.set_frame_rate(1)
  skip_to_errand(tab, 1, 25)
  expect heading(tab) == "Take the bread to your fifth cousin's wife"

  tab.click("Rory Honey")
  tab.click("Ask the way")
  while tab.count(css(".said button")) == 1 {
    tab.click(css(".said button"))
    tab.click("Ask the way")
  }

  tab.click("Hand over the bread")
  expect tab.is_visible("Molly Meadows, your fifth cousin's wife, has the bread.")
}
