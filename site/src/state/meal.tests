// The proofs stop at `Progress.offer`, so these check whom the page takes for the target.
import test_tabs { BrowserTab, css }
import ../rules/clues
import ../rules/errands
import ../rules/reunion { generate }
import ../views/helpers { go_to_seat, open_at_errand }

with test_tabs

fn offer_to_seat(tab: BrowserTab, seat_number: Int) {
  go_to_seat(tab, seat_number)
  tab.click(css(".choices .primary"))
}

fn stars(tab: BrowserTab) -> Text? { tab.attribute(css(".errand .stars"), "aria-label") }

test "a guest who fits all but the last detail of a long errand can't take the pie" {
  tab = open_at_errand(1, 7)
  expect stars(tab) == "3 of 3 stars"
  offer_to_seat(tab, 759)
  expect tab.texts(css(".guest-card h2")) == ["Cole Bright seat 759"]
  expect tab.texts(css(".reply")) == ["“Close, but that's for someone who is wearing orange.”"]
  expect not tab.is_visible("Delivered!")
  offer_to_seat(tab, 763)
  expect tab.texts(css(".guest-card h2")) == ["Pete Bright seat 763"]
  expect tab.is_visible("Delivered!") and stars(tab) == "2 of 3 stars"
}

test "a guest who has the target's full name can't take the bread" {
  tab = open_at_errand(136, 1)
  expect stars(tab) == "3 of 3 stars"
  offer_to_seat(tab, 1537)
  expect tab.texts(css(".guest-card h2")) == ["Asha Moreau seat 1,537"]
  expect tab.texts(css(".reply"))
    == ["“I'm your second cousin once removed, and that's for your first cousin.”"]
  expect not tab.is_visible("Delivered!")
  offer_to_seat(tab, 1451)
  expect tab.texts(css(".guest-card h2")) == ["Asha Moreau seat 1,451"]
  expect tab.is_visible("Delivered!") and stars(tab) == "2 of 3 stars"
}

test "nobody takes the dish for missing just one detail, sharing a name or sitting alongside" {
  set_time_limit(3m)
  (family, nth) = each((1, 1), (136, 1), (1, 7), (2, 2), (76, 7), (664, 19))
  guests = generate(family)
  wanted = errands.errand(guests, Size(nth - 1))
  (target, list) = (wanted.target, wanted.clues)

  var lookalikes = guests.family.ids().filter(
    id => guests.person(id).full_name() == guests.person(target).full_name()
      or (Int(guests.seat(id)) - guests.seat(target)).abs() == 1
  )
  for missed in 0..list.size {
    others = clues.suspects(guests, list[..missed] + list[missed + 1..])
    if others.first_where(id => id != target) is some(other) { lookalikes.push(other) }
  }

  lookalikes.retain(id => id != target and id != guests.player)
  expect lookalikes.size > 2

  tab = open_at_errand(family, nth)
  for id in lookalikes {
    offer_to_seat(tab, guests.seat(id) + 1)
    expect tab.texts(css(".bubble")) == ["That's not for me!"] and not tab.is_visible("Delivered!")
  }

  offer_to_seat(tab, guests.seat(target) + 1)
  expect tab.is_visible("Delivered!")
}
