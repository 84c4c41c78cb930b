import random

test "a child's skin is near the middle of the parents'" (kin: Looks, spouse: Looks, seed: u16) {
  var rng = random.new(seed)
  child = inherit(kin, spouse, edit rng)
  expect (child.skin * 2 - kin.skin - spouse.skin).abs() <= 17
}

test "most children get the family's nose, but not all" {
  var rng = random.new(1)
  children =
    List.filled_by(1000, _ => inherit(Looks { nose: :roman }, Looks { nose: :button }, edit rng))
  expect 650 < children.count(child => child.nose == :roman) < 800
}
