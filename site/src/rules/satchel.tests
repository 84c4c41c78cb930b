// Guest 0 reads every note, and guest 1 writes it.
type Guest = Int where 0 <= it <= 4
type Number = Int where 0 <= it <= 2
type Move = pick_up(Number) | put_down | offer(Guest) | hint(Hint)

data Tally { charges: Set<Text> = Set(), shows_marks: Bool = false, has_arrived: Bool = false }

test "the notes agree with a plain tally, however a game goes" (moves: List<Move>) {
  var satchel = Satchel(), tallies = List.filled(3, Tally {})
  var held: Size? = none
  for move in [Move.pick_up(0)] + moves {
    match move {
      :pick_up(number) => satchel.pick_up(number)
      :put_down => satchel.put_down()
      :offer(guest) => satchel.offer(guest, 1, 0)
      :hint(hint) => satchel.use_hint(hint)
    }

    match move {
      :pick_up(number) => if not tallies[number].has_arrived { held = number }
      :put_down => held = none
      else => if held is some(number) and not tallies[number].has_arrived {
        tallies[number].count(move)
      }
    }

    expect satchel.in_hand == held
    for number, tally in tallies {
      trip = satchel.trip(number)
      expect trip.is_delivered == tally.has_arrived and (trip.marks == :shown) == tally.shows_marks
      expect trip.stars() == ([3, 2].get(tally.charges.size) else 1)
    }
  }

  expect json.try_decode<Satchel>(json.encode(satchel)) == satchel
}

fn Tally.count(edit self, move: Move) {
  match move {
    :offer(0) => @has_arrived = true
    :offer(guest) if guest > 1 => _ = @charges.add("guest {guest}")
    :hint(:spell_out) => _ = @charges.add("route")
    :hint(:mark) => {
      _ = @charges.add("marks")
      @shows_marks = true
    }
    :hint(:clear_marks) => @shows_marks = false
    else => {}
  }
}
