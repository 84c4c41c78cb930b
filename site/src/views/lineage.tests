import test_tabs { BoundingBox, css }
import ../testing/steps { offer, open_with_note }

with test_tabs

const single = 2.0
const double = 5.0

// Returns how thick each line is.
fn expect_joined(faces: [BoundingBox], lines: [BoundingBox]) -> List<F64> {
  expect lines.size == faces.size - 1
  for i, line in lines {
    expect line.overlaps(faces[i]) and line.overlaps(faces[i + 1])
  }

  lines.map(line => line.height)
}

test "a delivered note joins each face to the next, with a double line for a marriage" {
  set_time_limit(2m)
  (number, seat) = each((1, 2109), (5, 2210))
  tab = open_with_note(1, number)
  offer(tab, "note", seat)
  first = if number == 5 { [double, single][..] } else { [single][..] }
  for (width, height) in [(320, 568), (1280, 720)] {
    tab.resize(width, height)
    faces = tab.bounding_boxes(css(".chain .portrait"))
    expect expect_joined(faces, tab.bounding_boxes(css(".chain .join")))
      == first + [single, single, single]
  }
}
