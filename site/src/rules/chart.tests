import ./reunion { generate }
import ./sample { named, sample_family }

test "a branch runs from between the parents to the child" {
  family = sample_family()
  party = Reunion(family, 0)

  // The seats begin: Kit Lou Eve Max Pip Ivy Sam Nell Ada Otto Ben Rosa Tess Abe.
  (nell, max) = (named(family, "Nell"), named(family, "Max"))
  expect branch_to(party, nell)
    == Branch { child: nell, generation: 0, from: 6.0, to: 7.5, strays: false }
  expect branch_to(party, max)
    == Branch { child: max, generation: 0, from: 13.0, to: 3.5, strays: true }
  expect branch_to(party, named(family, "Sam")) is none
}

test "shared ancestors are counted from the player" {
  family = sample_family()
  back = generations_back(Reunion(family, named(family, "Zoe")))
  expect ["Zoe", "Max", "Pip", "Ben", "Nell", "Wren"].map(name => back[named(family, name)] else -1)
    == [0, 1, 1, 2, 3, 3]
  expect back[named(family, "Sam")] is none
}

test "everyone is in one household, and a whole route is drawn with no faces overlapping" {
  party = generate(1)
  all = households(party)
  expect all.flat_map(household => household.members).sorted() == party.family.ids()

  (scale, pitch) = (each(0.4, 3.0, 20.0, 43.0, 44.0), 44.0)
  route = party.tie(
    party.player,
    party.seating.guest_at[party.seat(party.player) + each(3, 5, 40, 700)],
  ).path()
  shown = faces_to_draw(party, all, route, scale, pitch).sorted_by(it => (it.generation, it.center))
  expect route.all(id => shown.any(household => household.members.has(id)))
  expect shown.size >= 5
  for i in 1..shown.size {
    (left, right) = (shown[i - 1], shown[i])
    if left.generation != right.generation { continue }
    expect (right.center - left.center) * scale
      >= F64(left.members.size + right.members.size) / 2.0 * pitch - 0.000001
  }
}
