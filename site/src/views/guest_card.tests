// In the first family the player is Jade Honey, whose parents are Rory and Nell. Rory and his
// sister Esme are the children of Millie and Floyd. Liam and Umar are Esme's sons, and Kai is
// Umar's.
import test_tabs { BrowserTab, css, open_tab, wait }
import ../testing/readings { reply }
import ../testing/steps { go_to_guest, go_to_seat, open_wide }

with test_tabs

fn talking_to(name: Str) -> BrowserTab {
  tab = open_wide()
  tab.click(name)
  tab
}

test "a guest says how they're related, and the card shows both lines" {
  tab = talking_to("Kai Mensah")
  expect tab.texts(css(".relation")) == ["Your first cousin once removed"]
  expect tab.has_text(css(".bubble"), "I'm your first cousin once removed.")
  expect reply(tab) == "“Millie is your grandmother, and my great-grandmother.”"
  expect tab.texts(css(".ancestors button")) == ["Millie", "Floyd"]
  expect tab.texts(css(`[aria-label="Your line"] li`)) == ["Rory", "You"]
  expect tab.texts(css(`[aria-label="Their line"] li`)) == ["Esme", "Umar", "Kai"]
}

test "someone who married in is shown beside their spouse" {
  tab = talking_to("June Chandra")
  expect tab.texts(css(".relation")) == ["Your first cousin's wife"]
  expect tab.texts(css(`[aria-label="Their line"] li`)) == ["Esme", "Umar", "June"]
  expect tab.texts(css(".by-marriage")) == ["June"]
}

test "the tree marks everyone on the way to the guest" {
  tab = talking_to("Kai Mensah")
  tab.click("On the tree")
  wait(3s)
  expect tab.texts(css(".on-route text")).sorted()
    == ["Esme", "Kai", "Millie", "Rory", "Umar", "You"]
  tab.click(css(".relative", text: "Jude"))
  expect tab.texts(css(".relation")) == ["Your aunt's husband"]
  tab.click("Walk over")
  wait(3s)
  expect tab.count(css(".tree")) == 0 and tab.texts(css(".chosen .first-name")) == ["Jude"]
}

test "a drag that begins on a guest doesn't greet them, and her own chair ends the talk" {
  tab = talking_to("Rory Honey")
  tab.drag("Liam Mensah", "Kai Mensah")
  expect tab.texts(css(".relation")) == ["Your father"]
  tab.click("Your chair")
  expect tab.count(css(".relation")) == 0 and tab.count(css(".welcome")) == 1
}

test "a guest who's related in three ways gives the closest, and then the others" {
  tab = open_tab("/")
  go_to_guest(tab, "Amir Nowak")
  expect tab.texts(css(".relation")) == ["Your fifth cousin"]
  expect tab.texts(css(".also"))
    == ["Also your fifth cousin by another line, and your fifth cousin's husband"]
}

test "a guest who's related in twelve ways gives them all" {
  tab = open_tab("/?family=22")
  go_to_seat(tab, 929)
  expect tab.texts(css(".relation")) == ["Your third cousin's husband"]
  expect tab.texts(css(".also")) == [
    "Also your fourth cousin"
      + ", and your fourth cousin by another line".repeat(2)
      + ", and your fourth cousin's husband, and your fifth cousin"
      + ", and your fifth cousin by another line".repeat(5)
      + ", and your fifth cousin's husband",
  ]
}

test "a distant half cousin says so, and the card shows just the one shared ancestor" {
  tab = open_tab("/?family=74")
  go_to_seat(tab, 2661)
  expect tab.texts(css(".relation")) == ["Your half-fourth cousin once removed"]
  expect tab.count(css(".ancestors button")) == 1
  expect tab.count(css(`[aria-label="Your line"] li`)) == 5
  expect tab.count(css(`[aria-label="Their line"] li`)) == 6
}
