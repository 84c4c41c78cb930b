import ./reunion { generate }

test "an errand begins with the closest relation, and each detail narrows it, down to one guest" {
  party = generate(each(1..=4))
  for number in 0..30 {
    job = errand(party, number)
    expect job.target != party.player
    expect job.clues[0] == :relation(party.term(party.player, job.target))
    expect clues.suspects(party, job.clues) == [job.target]

    counts =
      List.filled_by(job.clues.size, last => clues.suspects(party, job.clues[..last + 1]).size)
    for i in 1..counts.size { expect counts[i] < counts[i - 1] }
  }
}

test "the gravy goes to a second cousin once removed" {
  party = generate(each(1..=4))
  gravy = errand(party, 1)
  expect gravy.dish == :gravy and gravy.clues[0] == :relation("second cousin once removed")
}
