import test_tabs { BrowserTab, css, open_tab, wait }
import ./rules/reunion { generate }
import ./testing/readings { heading, reply, stars_drawn }
import ./testing/steps { go_to_guest, go_to_seat, skip_to_errand }

with test_tabs

test "the page opens at the player's seat, with a card for each of her neighbors" {
  party = generate(1)
  tab = open_tab("/")
  names = tab.texts(css(".first-name"))
  yours = names.find("You") else panic("the player's seat isn't in view")
  expect names.size > 6
  for place, name in names {
    if place == yours { continue }
    expect name
      == party.person(party.seating.guest_at[party.seat(party.player) + place - yours]).name
  }
}

test "family 137353 opens with guests to both sides of the player" {
  names = open_tab("/?family=137353").texts(css(".first-name"))
  expect names.find("You") == names.size / 2
}

test "the README's first dish goes as it says" {
  tab = open_tab("/")
  expect tab.is_visible("You're Jade Honey, and everyone here is family.")
  expect heading(tab) == "Take the bread to your first cousin" and tab.is_visible("You have 9.")
  expect tab.texts(css(".details li")) == ["is wearing blue 2 left", "has a Roman nose 1 left"]
  expect tab.texts(css(".first-name")).join(" ").contains("Liam You Rory")

  tab.click("Rory Honey")
  expect tab.is_visible("Your father")
  tab.click("Ask the way")
  expect reply(tab)
    == "“You want my nephew, a few chairs to the left. Ask my sister Esme. He's her son.”"

  tab.click("Liam Mensah")
  expect tab.is_visible("Your first cousin")
  expect tab.has_text(css(".looks"), "In blue.") and tab.has_text(css(".looks"), "a Roman nose")
  tab.click("Hand over the bread")
  expect tab.is_visible("Liam Mensah, your first cousin, has the bread.") and stars_drawn(tab) == 3
  expect tab.texts(css(".errand footer button")) == ["Carry Liam's note", "Next errand"]
}

test "the first errand can be played from the keyboard" {
  tab = open_tab("/")
  tab.press("g")
  expect tab.is_visible("Take the bread to your first cousin")
  for key in ["right", "right", "left", "left", "left"] { tab.press(key) }
  expect tab.texts(css(".chosen .first-name")) == ["Liam"]
  tab.press("a")
  expect tab.texts(css(".bubble")) == ["Why, that's me!"]
  tab.press("g")
  tab.press("enter")
  expect tab.is_visible("Errand 2 of 8")
}

test "the keys stop at the end of the table, and are left alone in the search field" {
  set_time_limit(2m)
  tab = open_tab("/")
  tab.press("/")
  tab.press("g")
  expect tab.value("Find a guest") == "g"
  go_to_seat(tab, 1)
  tab.press("left")
  wait(3s)
  expect tab.has_text(css(".guest-card h2"), "seat 1")
    and tab.texts(css(".chosen .seat-number")) == ["1"]
}

test "with the whole table showing, the keys step across the player's own chair" {
  tab = open_tab("/")
  tab.set_reduced_motion(true)
  tab.press("left")
  tab.click("Show all")
  for key in ["right", "right"] { tab.press(key) }
  expect tab.texts(css(".guest-card h2")) == ["Rory Honey seat 2,123"]
}

test "an arrow key goes just one seat, at any zoom and anywhere along the table" {
  set_time_limit(2m)
  party = generate(1)
  tab = open_tab("/")
  tab.set_frame_rate(1)
  var seat: Int = each(0, party.seat(party.player) - 2, party.size() - 2)
  go_to_seat(tab, seat + 1)
  for _ in 0..each(0, 4, 9) { tab.press("-") }

  for key in ["right", "right", "right", "left", "left", "left", "left"] {
    tab.press(key)
    seat = (seat + (if key == "right" { 1 } else { -1 })).clamp(0, party.size() - 1)
    is_her_chair = seat == party.seat(party.player)
    expect tab.texts(css(".guest-card h2 small")).join("")
      == if is_her_chair { "" } else { "seat {(seat + 1).with_commas()}" }
  }
}

test "the help opens and closes" {
  tab = open_tab("/")
  tab.press("?")
  expect tab.is_visible("What's a second cousin once removed?")
  tab.click("Back to the table")
  expect not tab.is_visible("What's a second cousin once removed?")
}

test "the help explains notes, and lists their keys" {
  tab = open_tab("/")
  tab.click("How to play")
  expect tab.is_visible("Carrying notes")
  expect tab.is_visible("List your notes") and tab.is_visible("List the guest's family")
}

test "a guest from one family isn't still chosen in the next" {
  tab = open_tab("/")
  tab.click("Kai Mensah")
  tab.click("Another family")
  expect tab.count(css(".relation")) == 0 and tab.is_visible("Your chair")
}

test "nothing runs off the side of a phone, a tablet or a laptop" {
  tab = open_tab("/")
  tab.resize(each(360, 800, 1280), 720)
  go_to_seat(tab, 1)
  for part in ["main", "main > header", ".overview", ".cards", ".guest-card", ".errand"] {
    expect not tab.overflows_horizontally(css(part))
  }
}

test "the buttons for the lemonade fit a phone" {
  tab = open_tab("/")
  tab.resize(360, 640)
  skip_to_errand(tab, 1, 6)
  tab.press("left")
  expect tab.is_visible("Hand over the lemonade")
  last = tab.bounding_box("On the tree")
  expect last.x + last.width <= 360.0
}

// The lemonade has the longest name, and the guest in seat 1 one of the longest lines.
test "every button is whole and on the screen, on each side of where the layout changes" {
  set_time_limit(2m)
  tab = open_tab("/")
  tab.set_reduced_motion(true)
  skip_to_errand(tab, 1, 6)
  go_to_seat(tab, 1)

  for key in ["a", "t", "?"] {
    tab.press(key)
    for width in [320, 360, 759, 760, 1099, 1100] {
      tab.resize(width, 720)
      buttons = tab.bounding_boxes(css("button"))
      expect buttons.size > 10
      for button in buttons {
        expect 0.0 <= button.x and button.x + button.width <= F64(width)
      }

      for place in 1..=4 {
        expect not tab.overflows_horizontally(css(".choices button:nth-child({place})"))
      }
    }
  }
}

test "turning a tablet keeps the player at the table" {
  tab = open_tab("/")
  tab.resize(1100, 600)
  tab.press("left")
  wait(1s)
  tab.resize(800, 1200)
  expect tab.count(css(".tree")) == 0 and tab.texts(css(".chosen .first-name")) == ["Liam"]
}

test "turning a tablet on the way to a guest still ends at the table" {
  tab = open_tab("/")
  tab.resize(1100, 600)
  tab.set_frame_rate(4)
  go_to_seat(tab, 500)
  wait(600ms)
  tab.resize(800, 1200)
  wait(4s)
  expect tab.count(css(".tree")) == 0 and tab.count(css(".bubble")) == 1
}

// The player has greeted her mother, and then gone to seat 500.
fn far_from_home(window: (Int, Int)) -> BrowserTab {
  tab = open_tab("/")
  tab.set_frame_rate(1)
  tab.resize(window.0, window.1)
  tab.click("Nell Nash")
  tab.type("Seat along the table", "500")
  tab
}

// The seats in view, and whether the guest's card takes her to be at the table or on the tree.
fn outlook(tab: BrowserTab) -> List<Text> {
  tab.texts(css(".seat-number")) + tab.texts(css(".choices button"))
}

test "a trip ends the same, whether the window changes size before, during or after it" {
  set_time_limit(2m)
  (first, second) = each(((1100, 600), (800, 1200)), ((1400, 900), (1200, 640)))
  key = each("h", "t", "-")

  undisturbed = far_from_home(second)
  undisturbed.press(key)
  wait(6s)
  expected = outlook(undisturbed)

  tab = far_from_home(first)
  tab.press(key)
  wait(each(100ms, 6s))
  tab.resize(second.0, second.1)
  wait(6s)
  expect outlook(tab) == expected and expected.size > 6
}

test "no clicks or typing make the page panic" {
  set_time_limit(3m)
  tab = open_tab("/")
  tab.set_frame_rate(4)
  tab.run_random_steps(60)
}

test "a link leads to its own family, and one that's out of range to the first" {
  (number, player) = each(
    ("0", "Elena Moss"),
    ("999999", "Cleo Vega"),
    ("1000000", "Jade Honey"),
    ("-1", "Jade Honey"),
  )
  expect open_tab("/?family={number}").is_visible("You're {player}, and everyone here is family.")
}

test "a link and a save lead back to the same errand, after the toast too" {
  tab = open_tab("/?family=42")
  expect tab.is_visible("You're Paula Dubois, and everyone here is family.")
  tab.store(:local, "meals", `{"by_seed":[[42,{"errand":8,"earned":[3,2,3,3,1,3,2,3]}]]}`)
  tab.reload()
  expect heading(tab) == "Take the bread to your third cousin twice removed's former wife"
  go_to_guest(tab, "Flora Drake")
  tab.click("Hand over the bread")
  expect tab.is_visible("Delivered!")
}

type Doing = touching | walking | marking | toasting

// The first family's meal is over, so that it could show a toast.
test "nothing that's begun in one family carries on in another" {
  set_time_limit(2m)
  doing = each(Doing.all)
  over = `{"errand":7,"earned":[3,3,3,3,3,3,3,3]}`
  progress = if doing == :toasting { over } else { `{}` }
  tab = open_tab("/?family=1")
  tab.set_frame_rate(1)
  tab.store(:local, "meals", `{"by_seed":[[1,` + over + `]]}`)
  untouched = tab.screen()

  tab.click("Another family")
  seed = tab.address().cut('=').1 else panic("the address has no family")
  tab.store(:local, "meals", `{"by_seed":[[1,` + over + `],[` + seed + `,` + progress + `]]}`)
  match doing {
    :touching => tab.finger_down(css(".stage > svg"), 400.0, 60.0, finger: 2)
    :walking => tab.press("left")
    :marking => tab.click("Mark them on the tree")
    :toasting => tab.click("Stand for the toast")
  }

  tab.back()
  if doing == :touching {
    tab.finger_move(css(".cards"), 400.0, 60.0, finger: 2)
    tab.finger_up(finger: 2)
  }

  wait(5s)
  expect tab.screen() == untouched
  tab.tap("Rory Honey")
  expect tab.texts(css(".relation")) == ["Your father"]
}
