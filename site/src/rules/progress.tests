test "every second question and each wrong guest costs a star, but repeats are free" {
  var progress = Progress()
  progress.ask(4)
  progress.ask(4)
  expect progress.stars() == 3
  progress.ask(5)
  expect progress.stars() == 2

  progress.offer(9, 9)
  progress.take_next_errand()
  progress.offer(4, 7)
  progress.offer(4, 7)
  expect progress.stars() == 2
  progress.offer(5, 7)
  progress.offer(6, 7)
  progress.offer(7, 7)
  expect progress.earned == [2, 1]
}

test "an errand can't be skipped, or delivered twice" {
  var progress = Progress()
  progress.take_next_errand()
  expect progress.errand == 0
  progress.offer(9, 9)
  progress.offer(9, 9)
  progress.take_next_errand()
  progress.take_next_errand()
  expect progress.errand == 1 and progress.earned == [3]
}
