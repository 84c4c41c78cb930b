fn founders() -> Family {
  var family = Family()
  ada = family.add(Person { name: "Ada", sex: :female })
  otto = family.add(Person { name: "Otto", sex: :male })
  family.marry(ada, otto)
  family
}

test "lines go up through both parents, and stop where the records do" {
  var family = founders()
  ivy = family.add(Person { name: "Ivy", sex: :female, parents: Parents { mother: 0, father: 1 } })
  sam = family.add(Person { name: "Sam", sex: :male })
  kit = family.add(Person {
    name: "Kit",
    sex: :male,
    parents: Parents { mother: ivy, father: sam },
  })

  expect family.lines_from(sam) == [[3]]
  expect family.lines_from(kit) == [[4], [4, 2], [4, 2, 0], [4, 2, 1], [4, 3]]
}

test "a second wedding ends the first marriage for both of them" {
  var family = founders()
  expect family.are_still_married(0, 1)
  may = family.add(Person { name: "May", sex: :female })
  family.marry(1, may)
  expect not family.are_still_married(0, 1) and not family.are_still_married(1, 0)
  expect family.are_still_married(may, 1)
}
