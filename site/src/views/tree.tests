import test_tabs { BoundingBox, BrowserTab, css, open_tab, wait }
import ../rules/family { Family }
import ../rules/kinship
import ../rules/reunion { Reunion, generate }
import ../testing/readings { marked_seats, stars_drawn }
import ../testing/steps { go_to_seat, offer, open_at_errand, open_wide, open_with_note }

with test_tabs

fn whole_tree() -> BrowserTab {
  tab = open_tab("/")
  tab.set_reduced_motion(true)
  tab.resize(1400, 900)
  tab.click("Show all")
  tab
}

fn branch_count(tab: BrowserTab, class: Str) -> Int {
  List.filled_by(7, row => row + 1).sum(row => {
    curves = tab.attribute(css(".tree g[stroke-width]:nth-of-type({row}) > .{class}"), "d") else ""
    curves.bytes.count(letter => letter == 'M')
  })
}

test "zooming out lifts the tree, and zooming in puts it away" {
  tab = open_tab("/")
  expect tab.count(css(".tree")) == 0
  tab.click("Zoom out")
  wait(1s)
  expect tab.count(css(".relative")) > 10 and tab.is_visible("Kinship")
  tab.click("Zoom in")
  wait(1s)
  expect tab.count(css(".tree")) == 0 and not tab.is_visible("Kinship")
}

test "the founders are at the top of the whole tree" {
  people = generate(1).family.people
  expect whole_tree().texts(css(".relative text"))[..2] == [people[0].name, people[1].name]
}

// Those who have a colored branch, which is everyone born into the family who hasn't moved away.
fn with_branches(family: Family) -> List<Id> {
  family.ids().filter(id => {
    has_moved =
      family.spouses[id].any(spouse => spouse < id and family.people[spouse].parents is not none)
    family.people[id].parents is not none and not has_moved
  })
}

test "each lens has a branch of the right color for everyone that its legend describes" {
  party = generate(1)
  kin = with_branches(party.family)
  tab = whole_tree()

  // These are her father and her sister Jill, herself, and Jill's three children.
  expect tab.texts(css(".legend .kinship-0")) == ["parent"] and branch_count(tab, "kinship-0") == 6
  expect tab.texts(css(".legend .kinship-5")) == ["4× great"]
  expect branch_count(tab, "kinship-5") == kin.count(id => nearest_shared(party, id) == 6)

  tab.click("Hair")
  expect tab.texts(css(".legend .hair-2")) == ["red"]
  expect branch_count(tab, "hair-2") == kin.count(id => party.person(id).looks.hair_color == :red)

  tab.click("Noses")
  expect tab.texts(css(".legend .noses-2")) == ["Roman"]
  expect branch_count(tab, "noses-2") == kin.count(id => party.person(id).looks.nose == :roman)
}

fn nearest_shared(party: Reunion, guest: Id) -> Int? {
  by_blood = kinship.ties(party.family, party.player, guest).filter(tie => tie.marriages() == 0)
  by_blood.map(tie => Int(tie.up.size) - 1).min()
}

test "a face on the tree hangs above its own seat, and a parent's hangs higher" {
  tab = open_wide()
  tab.click("Zoom out")
  wait(1s)

  var lowest = 0.0
  for name in ["Esme Honey", "Umar Mensah", "Kai Mensah"] {
    face = tab.bounding_box(css(`.relative[data-tip^="` + name + `,"] .ring`))
    plate = tab.bounding_box(css(`.place[aria-label="` + name + `"] .plate`))
    expect (face.x + face.width / 2.0).is_near(plate.x + plate.width / 2.0, 1.0)
    expect lowest < face.y and face.y + face.height < plate.y
    lowest = face.y + face.height
  }
}

// A curve starts between two parents' seats and ends at a child's. Seats count from 0 here.
test "the route from Jade to her aunt Esme goes through their parents' branches" {
  tab = open_wide()
  tab.click("Zoom out")
  wait(1s)
  tab.click("Esme Honey")
  expect tab.attribute(css(".route"), "d")
    == "M2123 5c0 .7 -1.5 .3 -1.5 1M2131 4c0 .7 -8.5 .3 -8.5 1M2131 4c0 .7 -19.5 .3 -19.5 1"
}

fn numbers_in(tab: BrowserTab, selector: Str, attribute: Str) -> List<F64> {
  if tab.count(css(selector)) == 0 { return [] }
  var text = tab.attribute(css(selector), attribute) else panic("{selector} has no {attribute}")
  for word in ["translate(", "scale(", ")", "M", "v"] { text = text.replace(word, " ") }
  text.words().map(word => word.to_float() else panic("{word} isn't a number"))
}

// Each dot's path is three numbers: the middle of its seat, its generation and its length.
fn dots_by_seat(tab: BrowserTab) -> Map<Int, BoundingBox> {
  [left, top, per_seat, per_row] = numbers_in(tab, "g:has(> .marks)", "transform") else return Map()

  stage = tab.bounding_box(css(".stage"))
  Map.of(numbers_in(tab, ".marks", "d").chunks(3).list(), dot => {
    (x, y) = (stage.x + left + dot[0] * per_seat, stage.y + top + dot[1] * per_row)
    (dot[0].to_int_clamped() + 1, BoundingBox { x: x - 6.0, y: y - 6.0, width: 12.0, height: 12.0 })
  })
}

// The seats whose dots have no face over them. What comes later in an SVG is painted on top.
fn clear_dots(tab: BrowserTab) -> List<Int> {
  if tab.count(css(".marks")) == 0 { return [] }
  faces = tab.bounding_boxes(css(".stage :is(.marks, :has(.marks)) ~ * :is(.ring, .skin)"))
  dots = dots_by_seat(tab)
  dots.keys().filter(seat => not faces.any(face => face.overlaps(dots[seat]))).sorted()
}

test "Will's face hides none of the eight marks for Leah's note" {
  set_time_limit(2m)
  tab = open_with_note(1, 2)
  tab.resize(1400, 840)
  go_to_seat(tab, 2161)
  tab.click("Mark them on the tree")
  expect tab.texts(css(".relative.chosen")) == ["Will"]
  expect clear_dots(tab) == [167, 2193, 2199, 2203, 2210, 2215, 2221, 2225]

  offer(tab, "note", 2225)
  expect tab.is_visible("Lara Goodwin, Leah's half-first cousin once removed, has the note.")
  expect stars_drawn(tab) == 2
}

fn face_of(party: Reunion, seat_number: Int) -> Text {
  id = party.seating.guest_at[seat_number - 1]
  if id == party.player { return ".relative.player" }
  ".relative[data-tip=\"{party.person(id).full_name()}, your {party.relation(id)}\"]"
}

// A guest who has no face on the tree needs a clear dot. One who has a face needs a glow, and no
// dot of their own on top of the looks that the details ask about.
fn expect_every_mark_to_show(tab: BrowserTab, party: Reunion) {
  clear = clear_dots(tab)
  for seat in marked_seats(tab) {
    face = face_of(party, seat)
    has_face = tab.count(css(face)) > 0
    expect (seat, clear.has(seat)) == (seat, not has_face)
    if has_face { expect tab.count(css("{face} .glow")) > 0 }
  }
}

test "no face hides a mark, whoever is greeted, in any window and from any distance" {
  set_time_limit(4m)
  (is_note, family, number) = each((true, 1, 2), (true, 13, 3), (false, 1, 1), (false, 3, 2))
  party = generate(family)
  tab = if is_note { open_with_note(family, number) } else { open_at_errand(family, number) }
  tab.click("Mark them on the tree")
  seats = marked_seats(tab)
  expect seats.size > 1

  // These are a marked guest, and the neighbor of another.
  for (width, height, greeted) in [(1400, 840, seats[0]), (390, 844, seats[1] + 1)] {
    tab.resize(width, height)
    go_to_seat(tab, greeted)
    for label in ["Zoom out", "Clear the marks", "Mark them on the tree", "Show all"] {
      tab.press_in(label, "enter")
      if label != "Clear the marks" { expect_every_mark_to_show(tab, party) }
    }
  }
}

test "a face that has marks over it can still be tapped" {
  set_time_limit(2m)
  tab = open_at_errand(1, 7)
  tab.resize(390, 844)
  go_to_seat(tab, 2161)
  tab.click("Mark them on the tree")
  face = tab.bounding_box(css(".relative.player .ring"))
  middle = BoundingBox {
    x: face.x + face.width / 2.0,
    y: face.y + face.height / 2.0,
    width: 1.0,
    height: 1.0,
  }

  expect dots_by_seat(tab).any((_, dot) => dot.overlaps(middle))
  tab.tap(css(".relative.player"))
  expect tab.count(css(".welcome")) == 1
}
