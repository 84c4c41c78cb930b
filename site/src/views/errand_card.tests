// In the first family the bread is for Liam Mensah, who sits just to the left of the player.
import test_tabs { BrowserTab, css, open_blank_tab, open_tab, wait }
import ../rules/notes
import ../rules/reunion { generate }
import ../testing/layout { chosen_head, is_in_window, is_inside }
import ../testing/readings { heading, reply, saved, stars_drawn, stars_label }
import ../testing/steps {
  Input, go_to_guest, go_to_seat, offer, open_at_errand, open_with_note, press_by, press_colors_box,
  put_note_in_hand, skip_to_errand,
}

with test_tabs

fn open() -> BrowserTab {
  tab = open_tab("/")
  tab.resize(1400, 840)
  tab
}

test "the errand narrows nine first cousins down to one" {
  tab = open()
  expect heading(tab) == "Take the bread to your first cousin"
  expect tab.is_visible("You have 9.")
  expect tab.texts(css(".errand li")) == ["is wearing blue 2 left", "has a Roman nose 1 left"]
}

test "a long errand shows all seven of its details, and the last leaves one guest" {
  tab = open_tab("/?family=76")
  skip_to_errand(tab, 76, 7)
  expect heading(tab) == "Take the pie to your fourth cousin"
  expect tab.is_visible("You have 197.")
  expect tab.texts(css(".errand li")) == [
    "has straight hair 40 left",
    "has a pointed nose 14 left",
    "is a grandchild of Hattie Olsen 4 left",
    "is a woman 3 left",
    "has no glasses 2 left",
    "is wearing purple 1 left",
  ]
}

test "the right guest takes the dish, and the next errand is the gravy" {
  tab = open()
  tab.click("Liam Mensah")
  expect tab.has_text(css(".looks"), "In blue.") and tab.has_text(css(".looks"), "a Roman nose")
  tab.click("Hand over the bread")
  expect tab.is_visible("Liam Mensah, your first cousin, has the bread.")
  expect stars_label(tab) == "3 of 3 stars" and not tab.is_visible("Ask the way")
  tab.double_click("Next errand")
  expect heading(tab) == "Take the gravy to your second cousin once removed"
  expect tab.is_visible("Errand 2 of 8") and tab.is_visible("Ask the way")
}

test "a wrong guest says why, and costs one star however often they're offered it" {
  tab = open()
  tab.click("Rory Honey")
  tab.double_click("Hand over the bread")
  expect reply(tab) == "“I'm your father, and that's for your first cousin.”"
  expect stars_label(tab) == "2 of 3 stars"

  tab.click("Ask the way")
  expect reply(tab).starts_with("“You want my nephew, a few chairs to the left.")
  tab.click("Hand over the bread")
  expect reply(tab) == "“I'm your father, and that's for your first cousin.”"
  expect stars_label(tab) == "2 of 3 stars"
}

test "directions lead from guest to guest, and the second question costs a star" {
  tab = open()
  tab.click("Xavi Kovac")
  tab.click("Ask the way")
  expect tab.texts(css(".bubble")) == ["← You want my first cousin once removed!"]
  expect reply(tab).ends_with("Ask my great-aunt Esme. He's her son.”")
    and stars_label(tab) == "3 of 3 stars"
  tab.click("Go to Esme")
  wait(3s)
  tab.click("Ask the way")
  expect reply(tab) == "“You want my son Liam, 9 seats to the right.”"
    and stars_label(tab) == "2 of 3 stars"
  tab.click("Go to Liam")
  tab.click("Hand over the bread")
  expect tab.is_visible("Delivered!") and stars_label(tab) == "2 of 3 stars"
}

test "marks show every first cousin, and go when the dish arrives" {
  tab = open()
  tab.click("Liam Mensah")
  tab.click("Mark them on the tree")
  wait(3s)
  expect (tab.attribute(css(".marks"), "d") else "").bytes.count(letter => letter == 'M') == 8
  expect tab.texts(css(".relative:has(.glow)")) == ["Liam"]
  tab.click("Walk over")
  wait(3s)
  expect tab.texts(css(".marked .first-name")) == ["Umar", "Liam"]
  tab.click("Hand over the bread")
  expect tab.count(css(".marked")) == 0
}

test "progress outlasts a reload, is shared with another tab, and is kept for each family" {
  tab = open()
  other = open()
  tab.click("Rory Honey")
  tab.click("Hand over the bread")
  tab.reload()
  expect stars_label(tab) == "2 of 3 stars" and stars_label(other) == "2 of 3 stars"
  tab.visit("/?family=2")
  expect stars_label(tab) == "3 of 3 stars"
}

test "a save that skips ahead, or a family that isn't a number, starts afresh" {
  tab = open()
  tab.store(:local, "meals", `{"by_seed":[[1,{"errand":5,"earned":[]}]]}`)
  tab.visit("/?family=nonsense")
  expect tab.is_visible("Errand 1 of 8") and tab.is_visible("Liam Mensah")
}

test "no number of questions or wrong guests delivers the dish, and the target still can" {
  tab = open()
  for _ in 0..10 {
    for key in ["right", "a", "g"] { tab.press(key) }
    expect tab.is_visible("Take the bread to your first cousin")
  }

  go_to_guest(tab, "Liam Mensah")
  tab.click("Ask the way")
  expect not tab.is_visible("Delivered!")
  tab.click("Hand over the bread")
  expect tab.is_visible("Delivered!") and stars_label(tab) == "1 of 3 stars"
}

test "a first cousin who doesn't fit the details can't take the bread" {
  tab = open()
  tab.click("Umar Mensah")
  tab.click("Hand over the bread")
  expect reply(tab) == "“Close, but that's for someone who is wearing blue.”"
  expect tab.is_visible("Take the bread to your first cousin")
    and stars_label(tab) == "2 of 3 stars"
}

test "two tabs share one score, and the dish earns its stars once" {
  (tab, other) = (open(), open())
  tab.click("Rory Honey")
  other.click("Xavi Kovac")
  tab.click("Ask the way")
  other.click("Ask the way")
  tab.click("Liam Mensah")
  other.click("Liam Mensah")
  tab.click("Hand over the bread")
  other.press("g")
  other.click("Next errand")
  expect tab.is_visible("Errand 2 of 8")
  expect saved(tab, "meals")
    == `{"by_seed":[[1,{"errand":1,"earned":[2],"asked":[],"refused":[]}]]}`
}

test "a tab that has fallen behind can't complete a later errand with an earlier one's guest" {
  tab = open()
  tab.click("Liam Mensah")
  later = `{"by_seed":[[1,{"errand":1,"earned":[2],"asked":[],"refused":[]}]]}`
  tab.store(:local, "meals", later, is_heard: false)
  tab.click(each("Hand over the bread", "Ask the way"))
  expect saved(tab, "meals") == later and tab.is_visible("Errand 2 of 8")
}

test "going on to a late errand keeps every star, in this family and in others" {
  tab = open()
  other_family = `[2,{"errand":1,"earned":[1],"asked":[5],"refused":[6]}]`
  earned = `"earned":[1,2,3,1,2,3,1,2,3,1,2,1]`
  tab.store(:local, "meals", `{"by_seed":[` + other_family + `,[1,{"errand":11,` + earned + `}]]}`)
  tab.click("Next errand")
  expect saved(tab, "meals")
    == `{"by_seed":[` + other_family + `,[1,{"errand":12,` + earned + `,"asked":[],"refused":[]}]]}`
}

test "the twenty-fifth errand is its own, and directions lead to its target" {
  set_time_limit(2m)
  tab = open_tab("/")
  tab.set_frame_rate(1)
  skip_to_errand(tab, 1, 25)
  expect heading(tab) == "Take the bread to your fifth cousin's wife"

  tab.click("Rory Honey")
  tab.click("Ask the way")
  while tab.count(css(".said button")) == 1 {
    tab.click(css(".said button"))
    tab.click("Ask the way")
  }

  tab.click("Hand over the bread")
  expect tab.is_visible("Molly Meadows, your fifth cousin's wife, has the bread.")
}

fn is_phone(tab: BrowserTab) -> Bool { tab.bounding_box(css("main")).width < 760.0 }

// How many of these parts of the errand are cut off by an edge, or covered by the guest's buttons.
// The cards only scroll together, and so have an edge of their own, on a phone.
fn unreadable(tab: BrowserTab, parts: Str) -> Int {
  edges =
    tab.bounding_boxes(css(if is_phone(tab) { "main, .cards, .errand" } else { "main, .errand" }))
  covers = tab.bounding_boxes(css(".overview, .choices"))
  tab.bounding_boxes(css(".errand :is({parts})")).count(
    part => edges.any(edge => not is_inside(part, edge))
      or covers.any(cover => cover.overlaps(part))
  )
}

test "all four details of the pie's errand show on a small laptop" {
  tab = open_at_errand(1, 7)
  tab.resize(1024, 640)
  expect heading(tab) == "Take the pie to your fourth cousin"
  expect tab.texts(css(".errand li")) == [
    "wears glasses 71 left",
    "has blond hair 10 left",
    "is a grandchild of Olga Varga 2 left",
    "is wearing orange 1 left",
  ]
  expect unreadable(tab, "h2, li") == 0 and not tab.is_visible(sign)
}

// These are on each side of where the layout changes, and of where the card stops growing.
const laptop_windows = [
  (1024, 640), (1024, 700), (1099, 640), (1100, 640), (1280, 720), (1920, 1080),
]

test "on a laptop, every errand of a first meal shows whole if it has up to six details" {
  set_time_limit(3m)
  family = each(1..=12)
  tab = open_tab("/?family={family}")
  tab.resize(1024, 640)
  for number in 1..=8 {
    skip_to_errand(tab, family, number)
    expect tab.is_visible("Errand {number} of 8")
    if tab.count(css(".errand li")) <= 6 { expect unreadable(tab, "header, h2, p, li") == 0 }
  }
}

// These have the longest headings and details of the first 40 errands in families 0 to 999.
test "the wordiest errands of up to six details show whole on any laptop" {
  set_time_limit(3m)
  (family, number) = each((2, 2), (43, 6), (107, 30), (546, 14), (621, 8), (878, 36), (921, 17))
  tab = open_at_errand(family, number)
  tab.press("left")
  expect tab.count(css(".errand li")) is 5 | 6
  for (width, height) in laptop_windows {
    tab.resize(width, height)
    expect unreadable(tab, "header, h2, p, li") == 0
  }
}

const sign = "More details"

test "a phone that cuts off the gravy's details says so, and a laptop shows all six" {
  tab = open_at_errand(2, 2)
  tab.resize(1024, 640)
  expect tab.texts(css(".errand li"))[5..] == ["has curly hair 1 left"]
  expect unreadable(tab, "li") == 0 and not tab.is_visible(sign)

  tab.resize(320, 568)
  tab.press("left")
  expect unreadable(tab, "h2") == 0 and unreadable(tab, "li:last-child") == 1
  expect tab.is_visible(sign)
  tab.click(sign)
  expect unreadable(tab, "li") == 0 and not tab.is_visible(sign)
}

// Returns whether there's a sign.
fn expect_true_sign(tab: BrowserTab) -> Bool {
  wait(100ms)
  expect tab.is_visible(sign) == (unreadable(tab, "li") > 0)
  if not tab.is_visible(sign) { return false }
  box = tab.bounding_box(sign)
  expect is_in_window(tab, box)
  expect tab.count(css(".choices")) == 0 or not box.overlaps(tab.bounding_box(css(".choices")))
  true
}

// These errands have two, six and eight details.
test "in any window, however it's scrolled, the sign shows just when a detail doesn't" {
  set_time_limit(3m)
  (family, number) = each((1, 1), (2, 2), (664, 19))
  (width, height) = each((320, 568), (390, 844), (667, 375), (844, 390), (760, 640), (1024, 640))
  tab = open_at_errand(family, number)
  tab.resize(width, height)
  _ = expect_true_sign(tab)
  tab.press("left")
  for distance in [0.0, 40.0, 2000.0, 2000.0, -90.0, -2000.0, -2000.0] {
    tab.scroll_by(css(".errand"), 0.0, distance)
    _ = expect_true_sign(tab)
  }

  go_to_seat(tab, 2500)
  if expect_true_sign(tab) { tab.click(sign) }
  expect not expect_true_sign(tab)
}

test "when a search has scrolled a phone's errand away, the sign points up at it" {
  tab = open_at_errand(2, 2)
  tab.resize(320, 568)
  tab.press("left")
  expect expect_true_sign(tab) and tab.count(css(".more.below")) == 1
  go_to_seat(tab, 2500)
  expect expect_true_sign(tab) and tab.count(css(".more.above")) == 1
  expect not tab.bounding_box(sign).overlaps(tab.bounding_box(css(".guest-card h2")))
}

test "the sign leads to every detail by touch, mouse or keys, even if they can't all show at once" {
  set_time_limit(2m)
  input = each(Input.all)
  tab = open_at_errand(664, 19)
  tab.resize(320, 180)
  tab.press("left")

  var seen = Set<Int>()
  for _ in 0..2 {
    expect expect_true_sign(tab)
    press_by(tab, input, sign, most_tabs: 12)
    expect expect_true_sign(tab)
    for i, detail in tab.bounding_boxes(css(".errand li")) {
      is_clear = unreadable(tab, "li:nth-child({i + 1})") == 0
      if is_clear and not detail.overlaps(tab.bounding_box(sign)) { _ = seen.add(i) }
    }
  }

  expect seen.size == 8
}

test "Leah's note shows whole on a small laptop once it's spelled out, and a phone has the sign" {
  set_time_limit(2m)
  tab = open_with_note(1, 2)
  tab.resize(1024, 640)
  go_to_seat(tab, 2210)
  tab.click("Spell it out")
  expect unreadable(tab, "header, h2, p, li, button") == 0 and not tab.is_visible(sign)

  tab.resize(320, 568)
  expect expect_true_sign(tab)
  tab.click(sign)
  expect not expect_true_sign(tab)
}

// These have the longest headings and details of the first 24 notes in families 0 to 317.
test "the wordiest notes of up to six details show whole on any laptop, and spelled out too" {
  set_time_limit(3m)
  (family, number) = each((96, 9), (192, 19), (227, 21), (237, 14), (246, 24), (311, 18))
  tab = open_with_note(family, number)
  tab.press("left")
  expect tab.count(css(".errand li")) is 5 | 6
  for (width, height) in laptop_windows {
    tab.resize(width, height)
    expect unreadable(tab, "header, h2, p, li") == 0
  }

  tab.resize(1024, 640)
  tab.click("Spell it out")
  expect unreadable(tab, "li, .spelled-out") == 0
}

// These are the wordiest of the same errands and notes, once their colors are left out.
test "without colors, up to six details still show whole on any laptop" {
  set_time_limit(3m)
  (is_note, family, number) = each(
    (false, 145, 33),
    (false, 560, 8),
    (false, 276, 38),
    (true, 69, 15),
    (true, 233, 24),
    (true, 261, 24),
  )
  tab = if is_note { open_with_note(family, number) } else { open_at_errand(family, number) }
  press_colors_box(tab)
  tab.press("left")
  expect tab.count(css(".errand li")) == 6
  for (width, height) in laptop_windows {
    tab.resize(width, height)
    expect unreadable(tab, "header, h2, p, li") == 0
  }
}

// This window has room for three of the cake's details, but not for four.
test "the sign comes and goes as the box makes a phone's details longer or shorter" {
  set_time_limit(2m)
  tab = open_at_errand(1, 8)
  tab.resize(320, 590)
  tab.press("left")
  for is_cut_off in [true, false, true] {
    expect expect_true_sign(tab) == is_cut_off
    press_colors_box(tab)
  }
}

test "in any window, the sign shows just when one of a note's eight details doesn't" {
  set_time_limit(3m)
  (width, height) = each((320, 568), (844, 390), (760, 640))
  tab = open_with_note(40, 6)
  tab.resize(width, height)
  tab.press("left")
  tab.click("Spell it out")
  expect tab.count(css(".errand li")) == 8 and unreadable(tab, ".spelled-out") == 0
  for distance in [0.0, 2000.0, -90.0, -2000.0, -2000.0] {
    tab.scroll_by(css(".errand"), 0.0, distance)
    _ = expect_true_sign(tab)
  }
}

test "on a small phone, a note can be carried by touch, mouse or keys, and each step is in view" {
  set_time_limit(4m)
  input = each(Input.all)
  tab = open_at_errand(1, 7)
  tab.resize(320, 568)
  go_to_seat(tab, 2225)
  for label in ["Notes", "Pick up note 2"] { press_by(tab, input, label) }
  expect unreadable(tab, "h2") == 0
  for label in ["Mark them on the tree", "Spell it out"] { press_by(tab, input, label) }
  expect stars_drawn(tab) == 1 and unreadable(tab, ".spelled-out") == 0
  press_by(tab, input, "Hand over the note")
  expect tab.count(css(".chain li")) == 6 and unreadable(tab, ".chain li, footer") == 0
  press_by(tab, input, "Back to the errand")
  expect tab.is_visible("Errand 7 of 8") and unreadable(tab, "h2") == 0
}

test "on a small phone, a delivery leaves the note and the toast clear of the guest's buttons" {
  set_time_limit(2m)
  tab = open_at_errand(1, 8)
  tab.resize(320, 553)
  go_to_guest(tab, "Hal Tan")
  tab.click("Hand over the cake")
  expect tab.is_visible("Carry Hal's note") and unreadable(tab, "footer") == 0
}

test "on a phone held sideways, the writer's name leads to her face" {
  set_time_limit(2m)
  tab = open_with_note(1, 2)
  tab.resize(844, 390)
  tab.scroll_by(css(".overview"), 0.0, 1000.0)
  tab.click(css(".errand h2 button"))
  wait(200ms)
  expect tab.texts(css(".chosen .first-name")) == ["Leah"]
  expect chosen_head(tab).all(part => is_in_window(tab, part))
}

test "on a phone, Cole's note shows whole once Molly has it" {
  set_time_limit(2m)
  tab = open_with_note(1, 5)
  tab.resize(390, 844)
  offer(tab, "note", 2210)
  expect tab.is_visible("Delivered!") and stars_drawn(tab) == 3
  expect unreadable(tab, "h2, .stars, .chain li, footer button") == 0
}

// On a phone, the card has the room that the guest's buttons leave to the cards. In a wider window,
// the page can scroll to give it all the height that there is.
fn has_room_for_card(tab: BrowserTab) -> Bool {
  window = tab.bounding_box(css("main"))
  card = tab.bounding_box(css(".errand"))
  if not is_phone(tab) { return card.height <= window.height }
  cards = min(tab.bounding_box(css(".cards")).height, window.height)
  card.height <= cards - tab.bounding_box(css(".choices")).height
}

fn expect_delivery_to_show(tab: BrowserTab) {
  expect tab.is_visible("Delivered!") and tab.is_focused(css(".errand .primary"))
  expect unreadable(tab, ".primary") == 0
  if has_room_for_card(tab) { expect unreadable(tab, "header, h2, p, li, footer") == 0 }
}

fn scroll_to_top(tab: BrowserTab) {
  for _ in 0..2 { tab.scroll_by(css(".cards"), 0.0, -2000.0) }
}

const delivery_windows = [
  (390, 844), (375, 667), (360, 640), (320, 553), (667, 375), (320, 200), (844, 390), (760, 640),
  (1024, 640),
]

test "a delivered card shows whole wherever there's room, and its button shows anywhere" {
  set_time_limit(5m)
  (is_note, family, number) = each((false, 1, 8), (true, 1, 5), (true, 237, 14))
  is_touched = each(false, true)
  party = generate(family)
  note = notes.note(party, Size(number - 1)) else panic("there's no such note")
  seat_number = party.seat(if is_note { note.reader } else { note.writer }) + 1

  tab = open_blank_tab()
  if is_touched { tab.add_touch_screen() }
  tab.set_reduced_motion(true)
  tab.visit("/?family={family}")
  for (width, height) in delivery_windows {
    tab.resize(width, height)

    // A search leaves the card above what shows, and scrolling back up may leave it below.
    for is_scrolled_up in [false, true] {
      skip_to_errand(tab, family, if is_note { number + 1 } else { number })
      if is_note { put_note_in_hand(tab, family, number) }
      go_to_seat(tab, seat_number)
      if is_scrolled_up { scroll_to_top(tab) }
      tab.press("g")
      expect_delivery_to_show(tab)
    }
  }
}
