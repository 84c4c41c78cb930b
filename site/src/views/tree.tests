import test_tabs { BrowserTab, css, open_tab, wait }
import ../rules/reunion { generate }

with test_tabs

fn whole_tree() -> BrowserTab {
  tab = open_tab("/")
  tab.set_reduced_motion(true)
  tab.resize(1400, 900)
  tab.click("Show all")
  tab
}

fn branch_count(tab: BrowserTab, class: Str) -> Int {
  List.filled_by(7, row => row + 1).sum(row => {
    curves = tab.attribute(css(".tree g[stroke-width]:nth-of-type({row}) > .{class}"), "d") else ""
    curves.bytes.count(letter => letter == 'M')
  })
}

test "zooming out lifts the tree, and zooming in puts it away" {
  tab = open_tab("/")
  expect tab.count(css(".tree")) == 0
  tab.click("Zoom out")
  wait(1s)
  expect tab.count(css(".relative")) > 10 and tab.is_visible("Kinship")
  tab.click("Zoom in")
  wait(1s)
  expect tab.count(css(".tree")) == 0 and not tab.is_visible("Kinship")
}

test "the founders are at the top of the whole tree" {
  people = generate(1).family.people
  expect whole_tree().texts(css(".relative text"))[..2] == [people[0].name, people[1].name]
}

test "the hair lens has a red branch for each redhead who sits with their own parents' branch" {
  family = generate(1).family
  redheads = family.ids().count(id => {
    person = family.people[id]
    has_moved =
      family.spouses[id].any(spouse => spouse < id and family.people[spouse].parents is not none)
    person.parents is not none and person.looks.hair_color == :red and not has_moved
  })

  tab = whole_tree()
  tab.click("Hair")
  expect tab.texts(css(".legend .hair-2")) == ["red"]
  expect branch_count(tab, "hair-2") == redheads
}

test "a face on the tree hangs above its own seat, and a parent's hangs higher" {
  tab = open_tab("/")
  tab.resize(1400, 840)
  tab.click("Zoom out")
  wait(1s)

  var lowest = 0.0
  for name in ["Esme Honey", "Umar Mensah", "Kai Mensah"] {
    face = tab.bounding_box(css(`.relative[data-tip^="` + name + `,"] .ring`))
    plate = tab.bounding_box(css(`.place[aria-label="` + name + `"] .plate`))
    expect (face.x + face.width / 2.0).is_near(plate.x + plate.width / 2.0, 1.0)
    expect lowest < face.y and face.y + face.height < plate.y
    lowest = face.y + face.height
  }
}

// A curve starts between two parents' seats and ends at a child's. Seats count from 0 here.
test "the route from Jade to her aunt Esme goes through their parents' branches" {
  tab = open_tab("/")
  tab.resize(1400, 840)
  tab.click("Zoom out")
  wait(1s)
  tab.click("Esme Honey")
  expect tab.attribute(css(".route"), "d")
    == "M2123 5c0 .7 -1.5 .3 -1.5 1M2131 4c0 .7 -8.5 .3 -8.5 1M2131 4c0 .7 -19.5 .3 -19.5 1"
}
