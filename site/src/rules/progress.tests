test "every second question and each wrong guest costs a star, but repeats are free" {
  var progress = Progress()
  progress.ask(4)
  progress.ask(4)
  expect progress.stars() == 3
  progress.ask(5)
  expect progress.stars() == 2

  progress.offer(9, 9)
  progress.take_next_errand()
  progress.offer(4, 7)
  progress.offer(4, 7)
  expect progress.stars() == 2
  progress.offer(5, 7)
  progress.offer(6, 7)
  progress.offer(7, 7)
  expect progress.earned == [2, 1]
}

test "an errand can't be skipped, or delivered twice" {
  var progress = Progress()
  progress.take_next_errand()
  expect progress.errand == 0
  progress.offer(9, 9)
  progress.offer(9, 9)
  progress.take_next_errand()
  progress.take_next_errand()
  expect progress.errand == 1 and progress.earned == [3]
}

// The target is always guest 0.
type Guest = Int where 0 <= it <= 7
type Move = ask(Guest) | offer(Guest) | next

test "the stars agree with a plain tally, however a game goes" (moves: List<Move>) {
  var progress = Progress(), earned = List<Int>()
  var asked = Set<Int>(), refused = Set<Int>(), is_delivered = false
  for move in moves {
    match move {
      :ask(guest) => progress.ask(guest)
      :offer(guest) => progress.offer(guest, 0)
      :next => progress.take_next_errand()
    }

    match (move, is_delivered) {
      (:ask(guest), false) => _ = asked.add(guest)
      (:offer(0), false) => {
        earned.push(stars_after(asked.size, refused.size))
        is_delivered = true
      }
      (:offer(guest), false) => _ = refused.add(guest)
      (:next, true) => {
        asked = Set()
        refused = Set()
        is_delivered = false
      }
      else => {}
    }

    expect progress.is_delivered() == is_delivered
    expect progress.earned.map(stars => Int(stars)) == earned
    expect progress.stars() == stars_after(asked.size, refused.size)
  }
}

table stars_after(questions: Int, wrong_guests: Int) -> Int {
  0..=1 | 0 => 3
  0..=1 | 1 => 2
  2..=3 | 0 => 2
  _     | _ => 1
}
