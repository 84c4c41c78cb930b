import test_tabs { BrowserTab, css, open_tab, wait }
import ../rules/reunion { generate }

with test_tabs

fn whole_tree() -> BrowserTab {
  tab = open_tab("/")
  tab.set_reduced_motion(true)
  tab.resize(1400, 900)
  tab.click("Show all")
  tab
}

fn branch_count(tab: BrowserTab, class: Str) -> Int {
  List.filled_by(7, row => row + 1).sum(row => {
    curves = tab.attribute(css(".tree g[stroke-width]:nth-of-type({row}) > .{class}"), "d") else ""
    curves.bytes.count(letter => letter == 'M')
  })
}

test "zooming out lifts the tree, and zooming in puts it away" {
  tab = open_tab("/")
  expect tab.count(css(".tree")) == 0
  tab.click("Zoom out")
  wait(1s)
  expect tab.count(css(".relative")) > 10 and tab.is_visible("Kinship")
  tab.click("Zoom in")
  wait(1s)
  expect tab.count(css(".tree")) == 0 and not tab.is_visible("Kinship")
}

test "the founders are at the top of the whole tree" {
  people = generate(1).family.people
  expect whole_tree().texts(css(".relative text"))[..2] == [people[0].name, people[1].name]
}

test "the hair lens has a red branch for each redhead who sits with their own parents' branch" {
  family = generate(1).family
  redheads = family.ids().count(id => {
    person = family.people[id]
    has_moved =
      family.spouses[id].any(spouse => spouse < id and family.people[spouse].parents is not none)
    person.parents is not none and person.looks.hair_color == :red and not has_moved
  })

  tab = whole_tree()
  tab.click("Hair")
  expect tab.texts(css(".legend .hair-2")) == ["red"]
  expect branch_count(tab, "hair-2") == redheads
}
