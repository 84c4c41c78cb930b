const frame = Frame { width: 1200.0, height: 420.0, seats: 3000.0 }

test "a seat's middle is drawn where the camera says" {
  camera = Camera { center: 100.5, scale: 100.0 }
  expect camera.x_of(middle_of(100), frame) == 600.0 and camera.x_of(middle_of(98), frame) == 400.0
  expect camera.seats_in_view(frame) == (94, 107)
}

test "what's under the pointer stays there through a drag and a zoom" {
  before = Camera { center: 1500.0, scale: 40.0 }
  after = before.moved(300.0, 50.0, 0.5, frame)
  expect after.scale == 20.0
  expect after.position_at(300.0, frame).is_near(before.position_at(250.0, frame), 0.000001)
}

test "no gestures can lose the table" (gestures: List<(u8, i32, u8)>) {
  var camera = Camera { center: 1500.0, scale: 100.0 }
  for (x, dx, zoom) in gestures {
    camera = camera.moved(F64(x) * 4.0, F64(dx), F64(zoom) / 32.0, frame)
    (first, end) = camera.seats_in_view(frame)
    expect end - first >= 5
  }
}

test "all the way out, the whole table shows" {
  camera = Camera { center: 7.0, scale: 100.0 }.moved(0.0, 0.0, 0.0, frame)
  expect camera.seats_in_view(frame) == (0, 3000) and camera.center.is_near(1500.0, 0.001)
}

test "a flight begins here, ends there, and draws back in between" {
  here = Camera { center: 100.0, scale: 100.0 }
  there = Camera { center: each(100.0, 100.2, 2.0, 2900.0), scale: each(100.0, 0.5) }
  (start, end) = (here.toward(there, 0.0, frame), here.toward(there, 1.0, frame))
  expect start.center.is_near(here.center, 0.001) and start.scale.is_near(here.scale, 0.001)
  expect end.center.is_near(there.center, 0.001) and end.scale.is_near(there.scale, 0.001)
  if there.center == 2900.0 { expect here.toward(there, 0.5, frame).scale < 5.0 }
}
