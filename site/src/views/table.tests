import test_tabs { css, open_tab, wait }
import ../rules/reunion { generate }
import ./hair { hair_of }

with test_tabs

// Errands are solved by eye, so each detail that one can give has to be drawn from the records.
test "each guest is drawn with their own hair, clothes, glasses and nose" {
  party = generate(1)
  first_seat = each(980, 2180)
  tab = open_tab("/")
  tab.type("Seat along the table", "{first_seat + 5}")

  var outlines = Map<Text, Text>()
  for seat in first_seat..first_seat + 9 {
    person = party.person(party.seating.guest_at[seat])
    place = `.place[aria-label="` + person.full_name() + `"]`
    hair = if person.generation == 4 { "white" } else { person.looks.hair_color.name }
    expect tab.count(css("{place} .bust.hair-{hair}.outfit-{person.style.outfit.name}")) == 1
    expect tab.attribute(css("{place} .strands"), "d") == hair_of(person).strands
    expect tab.attribute(css("{place} .hair.back"), "d") == hair_of(person).back
    expect (tab.count(css("{place} .glasses")) == 1) == person.style.has_glasses
    expect (tab.count(css("{place} .gilt")) == 1) == (person.generation < 4)

    // Each kind of nose has one outline, which no other kind has.
    outline = tab.attribute(css("{place} .nose"), "d") else panic("no nose")
    expect outlines.get_or_insert(person.looks.nose.name, outline) == outline
  }

  expect outlines.size > 1 and Set.of(outlines.values()).size == outlines.size
}

test "the dish passes from the player's tray to the guest's plate" {
  tab = open_tab("/")
  expect tab.count(css(".walker .dish")) == 1 and tab.count(css(".place .dish")) == 0
  tab.click("Liam Mensah")
  tab.click("Hand over the bread")
  wait(1s)
  expect tab.count(css(".walker .dish")) == 0
  expect tab.count(css(`.place[aria-label="Liam Mensah"] .dish`)) == 1
}

test "a wide, low window opens on faces and not on a crowd" {
  tab = open_tab("/")
  tab.resize(5120, 600)
  expect tab.is_visible("Liam Mensah")
}

test "in a window of any shape, the player starts where she can see her neighbor's face" {
  set_time_limit(2m)
  tab = open_tab("/")
  for width in [240, 760, 1920, 3840, 7680] {
    for height in [200, 560, 1080, 2400] {
      tab.resize(width, height)
      expect tab.count(css(`.place[aria-label="Liam Mensah"] .nose`)) == 1
    }
  }
}
