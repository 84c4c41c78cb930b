// The proofs stop at `Progress.offer`, so these check whom the page takes for the target, and what
// it saves, in one tab or two.
import test_tabs { css }
import ../rules/errands
import ../rules/reunion { generate }
import ../testing/lookalikes { lookalikes }
import ../testing/readings { marked_seats, reply, saved, stars_drawn, stars_label }
import ../testing/steps { go_to_seat, offer, open_at_errand, open_wide }

with test_tabs

test "a guest who fits all but the last detail of a long errand can't take the pie" {
  tab = open_at_errand(1, 7)
  expect stars_label(tab) == "3 of 3 stars"
  offer(tab, "pie", 759)
  expect tab.texts(css(".guest-card h2")) == ["Cole Bright seat 759"]
  expect reply(tab) == "“Close, but that's for someone who is wearing orange.”"
  expect not tab.is_visible("Delivered!")
  offer(tab, "pie", 763)
  expect tab.texts(css(".guest-card h2")) == ["Pete Bright seat 763"]
  expect tab.is_visible("Delivered!") and stars_label(tab) == "2 of 3 stars"
}

test "a guest who has the target's full name can't take the bread" {
  tab = open_at_errand(136, 1)
  expect stars_label(tab) == "3 of 3 stars"
  offer(tab, "bread", 1537)
  expect tab.texts(css(".guest-card h2")) == ["Asha Moreau seat 1,537"]
  expect reply(tab) == "“I'm your second cousin once removed, and that's for your first cousin.”"
  expect not tab.is_visible("Delivered!")
  offer(tab, "bread", 1451)
  expect tab.texts(css(".guest-card h2")) == ["Asha Moreau seat 1,451"]
  expect tab.is_visible("Delivered!") and stars_label(tab) == "2 of 3 stars"
}

test "nobody takes the dish for missing just one detail, sharing a name or sitting alongside" {
  set_time_limit(3m)
  (family, nth) = each((1, 1), (136, 1), (1, 7), (2, 2), (76, 7), (664, 19))
  guests = generate(family)
  wanted = errands.errand(guests, Size(nth - 1))
  wrong = lookalikes(guests, wanted.target, wanted.description.clues)
  expect wrong.size > 2

  tab = open_at_errand(family, nth)
  for id in wrong {
    offer(tab, wanted.dish.name, guests.seat(id) + 1)
    expect tab.texts(css(".bubble")) == ["That's not for me!"] and not tab.is_visible("Delivered!")
  }

  offer(tab, wanted.dish.name, guests.seat(wanted.target) + 1)
  expect tab.is_visible("Delivered!")
}

test "an errand's marks don't outlast a reload" {
  set_time_limit(2m)
  tab = open_at_errand(1, 1)
  tab.click("Mark them on the tree")
  expect marked_seats(tab).size == 9
  tab.reload()
  expect marked_seats(tab) == [] and tab.is_visible("Mark them on the tree")
}

test "after a reload, a guest who gave directions and then refused the dish gives the directions" {
  set_time_limit(2m)
  tab = open_at_errand(1, 1)
  go_to_seat(tab, 2123)
  for label in ["Ask the way", "Hand over the bread"] { tab.click(label) }
  expect reply(tab) == "“I'm your father, and that's for your first cousin.”"
  tab.reload()
  go_to_seat(tab, 2123)
  expect reply(tab)
    == "“You want my nephew, a few chairs to the left. Ask my sister Esme. He's her son.”"
  expect stars_drawn(tab) == 2 and stars_label(tab) == "2 of 3 stars"
}

test "progress outlasts a reload, is shared with another tab, and is kept for each family" {
  tab = open_wide()
  other = open_wide()
  tab.click("Rory Honey")
  tab.click("Hand over the bread")
  tab.reload()
  expect stars_label(tab) == "2 of 3 stars" and stars_label(other) == "2 of 3 stars"
  tab.visit("/?family=2")
  expect stars_label(tab) == "3 of 3 stars"
}

test "a save that skips ahead, or a family that isn't a number, starts afresh" {
  tab = open_wide()
  tab.store(:local, "meals", `{"by_seed":[[1,{"errand":5,"earned":[]}]]}`)
  tab.visit("/?family=nonsense")
  expect tab.is_visible("Errand 1 of 8") and tab.is_visible("Liam Mensah")
}

test "two tabs share one score, and the dish earns its stars once" {
  (tab, other) = (open_wide(), open_wide())
  tab.click("Rory Honey")
  other.click("Xavi Kovac")
  tab.click("Ask the way")
  other.click("Ask the way")
  tab.click("Liam Mensah")
  other.click("Liam Mensah")
  tab.click("Hand over the bread")
  other.press("g")
  other.click("Next errand")
  expect tab.is_visible("Errand 2 of 8")
  expect saved(tab, "meals")
    == `{"by_seed":[[1,{"errand":1,"earned":[2],"asked":[],"refused":[]}]]}`
}

test "a tab that has fallen behind can't complete a later errand with an earlier one's guest" {
  tab = open_wide()
  tab.click("Liam Mensah")
  later = `{"by_seed":[[1,{"errand":1,"earned":[2],"asked":[],"refused":[]}]]}`
  tab.store(:local, "meals", later, is_heard: false)
  tab.click(each("Hand over the bread", "Ask the way"))
  expect saved(tab, "meals") == later and tab.is_visible("Errand 2 of 8")
}

test "going on to a late errand keeps every star, in this family and in others" {
  tab = open_wide()
  other_family = `[2,{"errand":1,"earned":[1],"asked":[5],"refused":[6]}]`
  earned = `"earned":[1,2,3,1,2,3,1,2,3,1,2,1]`
  tab.store(:local, "meals", `{"by_seed":[` + other_family + `,[1,{"errand":11,` + earned + `}]]}`)
  tab.click("Next errand")
  expect saved(tab, "meals")
    == `{"by_seed":[` + other_family + `,[1,{"errand":12,` + earned + `,"asked":[],"refused":[]}]]}`
}
