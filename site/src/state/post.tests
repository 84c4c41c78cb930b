// The proofs stop at the rules, so these play notes on the page.
import test_tabs { BrowserTab, css }
import ../rules/reunion { generate }
import ../testing/lookalikes { lookalikes }
import ../testing/readings { heading, marked_seats, reply, saved, stars_drawn }
import ../testing/steps {
  go_to_seat, offer, open_at_errand, open_with_note, pick_up_note, save_progress,
}

with test_tabs

fn on_route(tab: BrowserTab) -> List<Text> { tab.texts(css(".on-route text")).sorted() }

test "Liam's note goes to Cecily, with no directions, and just once" {
  set_time_limit(2m)
  tab = open_at_errand(1, 1)
  tab.resize(1400, 840)
  offer(tab, "bread", 2121)
  tab.click("Carry Liam's note")
  expect heading(tab) == "Take Liam Mensah's note to his great-great-grandmother"
  expect tab.is_visible("He has just one.") and tab.count(css(".details")) == 0
  expect tab.count(css(".walker .envelope")) == 1

  expect not tab.is_visible("Hand over the note")
  tab.press("g")
  expect tab.has_text(css(".bubble"), "I'm your first cousin.")

  go_to_seat(tab, 2123)
  tab.press("a")
  expect not tab.is_visible("Ask the way") and reply(tab) == "“You're my daughter.”"
  tab.click(css(".errand h2 button"))
  expect tab.texts(css(".chosen .seat-number")) == ["2,121"]

  offer(tab, "note", 2109)
  expect tab.is_visible("Cecily Underhill, Liam's great-great-grandmother, has the note.")
  expect stars_drawn(tab) == 3 and tab.count(css(".walker .envelope")) == 0
  expect tab.texts(css(".chain li")) == ["Liam", "Esme", "Millie", "Opal", "Cecily"]
  expect on_route(tab) == ["Cecily", "Esme", "Liam", "Millie", "Opal"]
  tab.press("enter")
  expect tab.is_visible("Next errand") and not tab.is_visible("Carry Liam's note")
}

// Six dishes have been delivered, and errand 7 has had one wrong guest.
const old_save = `{"by_seed":[[1,{"errand":6,"earned":[3,3,3,3,3,3],"asked":[],"refused":[5]}]]}`

test "an old save has its notes, and Leah's keeps its stars apart from the errand's" {
  set_time_limit(2m)
  tab = open_at_errand(1, 1)
  tab.store(:local, "meals", old_save)
  tab.click("Notes")
  expect tab.count(css("tbody tr")) == 6 and tab.count(css("tbody button")) == 6
  tab.click("Pick up note 2")
  expect heading(tab) == "Take Leah Patel's note to her half-first cousin once removed"
  expect tab.is_visible("She has 8.") and stars_drawn(tab) == 3

  offer(tab, "note", 2161)
  expect reply(tab) == "“I'm Leah's father, and that's for her half-first cousin once removed.”"
  tab.click("Hand over the note")
  expect stars_drawn(tab) == 2
  tab.click("Put it down")
  expect tab.is_visible("Errand 7 of 8") and stars_drawn(tab) == 2

  tab.reload()
  pick_up_note(tab, 2)
  expect stars_drawn(tab) == 2
  expect tab.texts(css(".details li"))
    == ["has straight hair 7 left", "is wearing purple 3 left", "wears glasses 1 left"]
  offer(tab, "note", 2210)
  expect reply(tab) == "“Close, but that's for someone who has straight hair.”"
  tab.click("Spell it out")
  expect tab.is_visible("From Leah: up 3 generations, down 2 generations.")
  offer(tab, "note", 2225)
  expect tab.is_visible("Lara Goodwin, Leah's half-first cousin once removed, has the note.")
  expect stars_drawn(tab) == 1 and saved(tab, "meals") == old_save
}

test "a note hides the errand's marks and directions, and putting it down brings them back" {
  set_time_limit(2m)
  tab = open_at_errand(1, 7)
  tab.click("Mark them on the tree")
  go_to_seat(tab, 2123)
  tab.click("Ask the way")
  before = (tab.texts(css(".cards")), tab.attribute(css(".ticks"), "d"), saved(tab, "meals"))

  pick_up_note(tab, 2)
  expect tab.count(css(".ticks")) == 0 and reply(tab) == "“You're my daughter.”"
  for button in ["Hand over the note", "Spell it out", "Mark them on the tree", "Walk over"] {
    tab.click(button)
    tab.press("a")
  }

  tab.click("Put it down")
  expect (tab.texts(css(".cards")), tab.attribute(css(".ticks"), "d"), saved(tab, "meals"))
    == before
}

test "the key for asking the way spends nothing while a note is in hand" {
  set_time_limit(2m)
  tab = open_with_note(1, 1)
  meals = saved(tab, "meals")
  for key in ["right", "a", "right", "a"] { tab.press(key) }
  expect tab.has_text(css(".bubble"), "I'm your mother.") and saved(tab, "meals") == meals
}

test "Cole's note has two hints, and each is paid for once" {
  set_time_limit(2m)
  tab = open_with_note(1, 5)
  tab.store(:local, "meals", old_save)
  expect heading(tab) == "Take Cole Vega's note to his wife's first cousin"
    and tab.is_visible("He has 4.")
  tab.click("Mark them on the tree")
  expect marked_seats(tab) == [2193, 2199, 2203, 2210]
  expect tab.texts(css(".relative:has(.glow)")) == ["Toby", "Mei", "Nia", "Molly"]
  tab.click("Clear the marks")
  expect marked_seats(tab) == [] and tab.count(css(".marks, .glow")) == 0 and stars_drawn(tab) == 2
  tab.click("Mark them on the tree")
  tab.reload()
  expect tab.is_visible("Clear the marks") and stars_drawn(tab) == 2
  tab.click("Spell it out")
  expect tab.is_visible("From Cole: to his wife, up 2 generations, down 2 generations.")
  offer(tab, "note", 2210)
  expect tab.is_visible("Molly Rossi, Cole's wife's first cousin, has the note.")
  expect stars_drawn(tab) == 1 and tab.count(css(".ticks")) == 0 and saved(tab, "meals") == old_save
}

test "a note's line shows only once it has arrived, and gives way to a guest who isn't on it" {
  set_time_limit(2m)
  tab = open_with_note(1, 5)
  tab.resize(1400, 840)
  go_to_seat(tab, 2210)
  tab.click("On the tree")
  expect on_route(tab).has("You")
    and not on_route(tab).has("Cole")
    and tab.count(css(".chain")) == 0

  tab.click("Hand over the note")
  line = tab.texts(css(".chain li"))
  expect line.size == 6 and line[..2] == ["Cole", "Lara"] and line[5] == "Molly"
  expect tab.texts(css(".chain .by-marriage")) == ["Lara"] and on_route(tab) == line.sorted()
  expect tab.attribute(css(".route"), "d").map(it => it.bytes.count(letter => letter == 'M')) == 4

  go_to_seat(tab, 2123)
  tab.click("On the tree")
  expect on_route(tab) == ["Rory", "You"]
}

test "Leo's note is for Ian, and not for Pia" {
  set_time_limit(2m)
  tab = open_at_errand(24, 1)
  offer(tab, "bread", 1880)
  tab.click("Carry Leo's note")
  expect heading(tab) == "Take Leo Garcia's note to his first cousin"
    and tab.is_visible("He has 3.")
  offer(tab, "note", 1890)
  expect reply(tab).starts_with("“Close, but that's for someone who ")
  offer(tab, "note", 1896)
  expect tab.is_visible("Ian Lark, Leo's first cousin, has the note.") and stars_drawn(tab) == 2
}

test "Iris is something closer to Gemma, but has the relation too, so she names a detail" {
  set_time_limit(2m)
  tab = open_with_note(2, 2)
  expect heading(tab) == "Take Gemma Ortiz's note to her first cousin once removed"
  expect tab.is_visible("She has 18.")
  offer(tab, "note", 1101)
  expect reply(tab).starts_with("“Close, but that's for someone who ")
  offer(tab, "note", 1275)
  expect tab.is_visible("Virgil Abbott, Gemma's first cousin once removed, has the note.")
}

test "Hattie thanks her for Lily's note, and the ninth errand is still as she left it" {
  set_time_limit(2m)
  tab = open_at_errand(1, 1)
  save_progress(tab, 1, 9, List.filled(9, 3))
  meals = saved(tab, "meals")
  tab.click("Carry Lily's note")
  offer(tab, "note", 92)
  expect tab.texts(css(".guest-card h2")) == ["Hattie Underhill seat 92"]
  expect reply(tab) == "“A note from Lily! How did you ever find me?”"
  tab.click("Back to the errand")
  expect tab.is_visible("Errand 9") and heading(tab) == "Delivered!"
  expect tab.is_visible("Next errand") and saved(tab, "meals") == meals
}

test "pressing the key again after Dinah has taken the note doesn't give her the tea" {
  set_time_limit(2m)
  tab = open_with_note(10, 1, errand: 3)
  meals = saved(tab, "meals")
  expect heading(tab) == "Take Hazel Fairley's note to her great-aunt"
  offer(tab, "note", 1471)
  tab.press("g")
  expect tab.is_visible("Dinah Walsh, Hazel's great-aunt, has the note.") and stars_drawn(tab) == 3
  tab.double_click("Back to the errand")
  expect heading(tab) == "Take the tea to your great-aunt" and saved(tab, "meals") == meals
  tab.click("Hand over the tea")
  expect tab.is_visible("Dinah Walsh, your great-aunt, has the tea.") and stars_drawn(tab) == 3
}

test "two tabs share the note in hand and its stars, and each family has its own" {
  set_time_limit(2m)
  (tab, other) = (open_with_note(1, 1), open_with_note(1, 1))
  offer(tab, "note", 2123)
  expect stars_drawn(other) == 2
  offer(other, "note", 2109)
  tab.press("g")
  tab.reload()
  expect heading(tab) == "Delivered!" and stars_drawn(tab) == 2
  tab.visit("/?family=2")
  expect heading(tab) == "Take the bread to your first cousin"
}

test "a tab that has fallen behind leaves alone whatever is in hand by now" {
  set_time_limit(2m)
  tab = open_with_note(1, 1, errand: 3)
  go_to_seat(tab, 2109)
  meals = saved(tab, "meals")
  later = `{"by_seed":[[1,{"in_hand":1,"trips":[]}]]}`
  tab.store(:local, "notes", later, is_heard: false)
  tab.click(each("Hand over the note", "Put it down"))
  expect saved(tab, "notes") == later and saved(tab, "meals") == meals
  expect heading(tab).starts_with("Take Leah Patel's note")
}

test "damaged notes leave the errands as they were" {
  set_time_limit(2m)
  tab = open_with_note(1, 2)
  tab.store(:local, "notes", `{"by_seed":[[1,{"in_hand":-1}]]}`)
  tab.reload()
  expect tab.is_visible("Errand 3 of 8")
}

test "if the errands start afresh, the note that was in hand waits to be picked up again" {
  set_time_limit(2m)
  tab = open_with_note(1, 1)
  tab.store(:local, "meals", "damaged")
  tab.reload()
  offer(tab, "bread", 2121)
  expect tab.is_visible("Carry Liam's note")
}

test "each damaged save is kept under a key of its own, once the game has to write over it" {
  set_time_limit(2m)
  tab = open_at_errand(1, 3)
  tab.store(:local, "notes", "damaged")
  tab.reload()
  pick_up_note(tab, 1)
  expect saved(tab, "notes.unread") == "damaged"

  tab.store(:local, "meals", "broken")
  tab.reload()
  expect tab.is_visible("Errand 1 of 8")
  go_to_seat(tab, 2123)
  tab.click("Ask the way")
  expect saved(tab, "meals.unread") == "broken"
}

test "nobody takes a note for missing just one detail, sharing a name or sitting alongside" {
  set_time_limit(3m)
  (family, nth) = each((1, 2), (24, 1), (40, 6), (311, 18))
  guests = generate(family)
  wanted = notes.note(guests, Size(nth - 1)) else panic("there's no note")
  wrong = lookalikes(guests.seen_by(wanted.writer), wanted.reader, wanted.description.clues)
    .filter(id => id != guests.player)
  expect wrong.size > 2

  tab = open_with_note(family, nth)
  for id in wrong {
    offer(tab, "note", guests.seat(id) + 1)
    expect tab.texts(css(".bubble")) == ["That's not for me!"] and heading(tab) != "Delivered!"
  }

  offer(tab, "note", guests.seat(wanted.reader) + 1)
  expect heading(tab) == "Delivered!" and stars_drawn(tab) == 1
}

test "no clicks or typing make the page panic once there are notes" {
  set_time_limit(3m)
  open_with_note(1, 2, errand: 7).run_random_steps(60)
}
