import ./history
import ./sample { sample_family }

test "couples sit among their descendants, and Max has moved to sit with Eve" {
  family = sample_family()
  names = by_birth(family).guest_at.map(id => family.people[id].name)
  expect names[..15].join(" ") == "Kit Lou Eve Max Pip Ivy Sam Nell Ada Otto Ben Rosa Tess Abe Zoe"

  // Those who neither descend from Ada nor married someone who does still get a seat, at the end.
  expect names[15..].sorted() == ["Hal", "Joy", "May", "Wren"]
}

fn gap(seating: Seating, one: Id, other: Id) -> Int {
  (Int(seating.seat_of[one]) - seating.seat_of[other]).abs()
}

test "close kin sit near one another" {
  family = history.generate(each(1, 2, 3))

  // Whoever usually has the first seat makes the branches move round.
  usual = by_birth(family)
  seating = each(usual, arrange(family, usual.guest_at[0]))
  expect seating.guest_at.sorted() == List.filled_by(family.size(), id => id)

  var gaps = List<Int>()
  for id, person in family.people {
    for spouse in family.spouses[id] { expect gap(seating, id, spouse) == 1 }
    parents = person.parents else continue
    gaps.push(gap(seating, id, parents.mother))

    // The youngest have only brothers, sisters and a parent between them and their mother.
    if person.age() == :child { expect gap(seating, id, parents.mother) <= 6 }
  }

  expect gaps.count(seats => seats <= 12) > gaps.size * 3 / 4
}
