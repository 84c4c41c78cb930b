import test_tabs { css, open_tab }
import ./rules/reunion { generate }

with test_tabs

test "the page opens at the player's seat, with a card for each of her neighbors" {
  party = generate(1)
  tab = open_tab("/")
  names = tab.texts(css(".first-name"))
  yours = names.find("You") else panic("the player's seat isn't in view")
  expect names.size > 6
  for place, name in names {
    if place == yours { continue }
    expect name
      == party.person(party.seating.guest_at[party.seat(party.player) + place - yours]).name
  }
}
