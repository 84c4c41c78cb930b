// "Leave out colors", played on the page.
import test_tabs { BrowserTab, css, open_tab }
import ../testing/readings { heading, reply, saved, stars_drawn }
import ../testing/steps {
  go_to_seat, offer, open_at_errand, open_with_note, pick_up_note, press_colors_box,
}

with test_tabs

const box = "Leave out colors"

fn is_box_checked(tab: BrowserTab) -> Bool {
  tab.click("How to play")
  is_checked = tab.is_checked(box)
  tab.click("Back to the table")
  is_checked
}

fn details(tab: BrowserTab) -> List<Text> { tab.texts(css(".details li")) }

fn saves(tab: BrowserTab) -> (Text?, Text?) { (saved(tab, "meals"), saved(tab, "notes")) }

const usual_cake: List<Text> = [
  "has no glasses 488 left",
  "has blond hair 133 left",
  "is a grandchild of Esme Dahl 5 left",
  "has wavy hair 1 left",
]

const plain_cake: List<Text> = [
  "has no glasses 488 left",
  "is a grandchild of Esme Dahl 6 left",
  "has wavy hair 1 left",
]

test "in an old save, the cake loses its blond hair, and Hal keeps his and takes it" {
  set_time_limit(2m)
  tab = open_at_errand(1, 8)
  expect not is_box_checked(tab) and details(tab) == usual_cake
  press_colors_box(tab)
  expect tab.is_visible("You have 660.") and details(tab) == plain_cake
  go_to_seat(tab, 907)
  expect tab.texts(css(".guest-card h2")) == ["Hal Tan seat 907"]
  expect tab.count(css(".place.chosen .hair-blond")) == 1
    and tab.has_text(css(".looks"), "In blue.")
  tab.click("Hand over the cake")
  expect tab.is_visible("Delivered!") and stars_drawn(tab) == 3
}

test "Willa gives her reason from the details that are shown, and costs just one star" {
  set_time_limit(2m)
  tab = open_at_errand(2, 2)
  offer(tab, "gravy", 1088)
  expect reply(tab) == "“Close, but that's for someone who is wearing blue.”"

  press_colors_box(tab)
  expect details(tab) == [
    "has no glasses 58 left",
    "has a button nose 28 left",
    "is a grandchild of Irma Reed 4 left",
    "is a woman 3 left",
    "has curly hair 1 left",
  ]
  expect reply(tab) == "“Close, but that's for someone who has curly hair.”"
  tab.click("Hand over the gravy")
  expect stars_drawn(tab) == 2

  press_colors_box(tab)
  expect details(tab).has("is wearing blue 3 left")
  offer(tab, "gravy", 1109)
  expect tab.is_visible("Gemma Ortiz, your second cousin once removed, has the gravy.")
  expect stars_drawn(tab) == 2
}

test "Lily's note leads to Noor without colors" {
  set_time_limit(2m)
  tab = open_at_errand(7, 9)
  press_colors_box(tab)
  pick_up_note(tab, 8)
  expect heading(tab) == "Take Lily Hassani's note to her half-first cousin once removed"
  expect tab.is_visible("She has 5.")
  expect details(tab) == ["wears glasses 3 left", "is a woman 1 left"]
  offer(tab, "note", 2328)
  expect reply(tab) == "“Close, but that's for someone who wears glasses.”"
  offer(tab, "note", 2324)
  expect tab.is_visible("Noor Bell, Lily's half-first cousin once removed, has the note.")
  expect stars_drawn(tab) == 2
}

test "an errand that has no color in it reads the same either way" {
  set_time_limit(2m)
  tab = open_at_errand(1, 2)
  for is_checked in [false, true] {
    expect is_box_checked(tab) == is_checked
    expect details(tab)
      == ["has straight hair 27 left", "is a girl 6 left", "is a grandchild of Noor Bright 1 left"]
    press_colors_box(tab)
  }
}

test "the box is one choice for all visits, families and tabs" {
  set_time_limit(2m)
  (tab, other) = (open_tab("/?family=1"), open_at_errand(1, 8))
  expect details(other) == usual_cake
  press_colors_box(tab)
  expect details(other) == plain_cake
  tab.reload()
  expect is_box_checked(tab)
  tab.visit("/?family=2")
  tab.click("How to play")
  expect tab.is_checked(box)
  press_colors_box(other)
  expect not tab.is_checked(box) and details(other) == usual_cake
}

test "the box leaves an errand's marks, directions, stars and save as they were" {
  set_time_limit(2m)
  tab = open_at_errand(1, 8)
  tab.click("Mark them on the tree")
  go_to_seat(tab, 2123)
  for label in ["Hand over the cake", "Ask the way"] { tab.click(label) }
  before = (reply(tab), tab.attribute(css(".ticks"), "d"), saves(tab))
  for expected in [plain_cake, usual_cake] {
    press_colors_box(tab)
    expect details(tab) == expected and tab.is_visible("Clear the marks") and stars_drawn(tab) == 2
    expect (reply(tab), tab.attribute(css(".ticks"), "d"), saves(tab)) == before
  }
}

test "the box rewords a note in hand and its refusal, and leaves its hints and save as they were" {
  set_time_limit(2m)
  tab = open_with_note(1, 2)
  tab.click("Mark them on the tree")
  offer(tab, "note", 2193)
  usual = (details(tab), reply(tab))
  expect reply(tab) == "“Close, but that's for someone who is wearing purple.”"
  before = (tab.attribute(css(".ticks"), "d"), saves(tab))

  press_colors_box(tab)
  expect details(tab) == [
    "has straight hair 7 left",
    "wears glasses 3 left",
    "is a woman 2 left",
    "has a Roman nose 1 left",
  ]
  expect reply(tab) == "“Close, but that's for someone who wears glasses.”"
  expect (tab.attribute(css(".ticks"), "d"), saves(tab)) == before

  press_colors_box(tab)
  expect (details(tab), reply(tab)) == usual and tab.is_visible("Clear the marks")
}

test "if the box's own save is damaged, it starts clear and the errands are kept" {
  set_time_limit(2m)
  tab = open_at_errand(1, 8)
  tab.store(:local, "leave_out_colors", "damaged")
  tab.reload()
  expect not is_box_checked(tab) and details(tab) == usual_cake
  press_colors_box(tab)
  expect details(tab) == plain_cake
}

test "the box takes effect even if the browser has no room to keep it" {
  set_time_limit(2m)
  tab = open_at_errand(1, 8)
  tab.set_storage_full(true)
  press_colors_box(tab)
  expect is_box_checked(tab) and details(tab) == plain_cake
}
