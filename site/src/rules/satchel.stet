// How far the player has got with her notes. This is saved, apart from her errands.
import json { Json }
import ./family { Id }
import ./progress { Stars }

// Marks that have been cleared are still paid for.
pub type Marks = unused | shown | cleared
pub Marks is Json

pub type Hint = spell_out | mark | clear_marks

// What she has done with one note.
pub type Trip {
  pub readonly refused: List<Id> = [],
  pub readonly is_spelled_out: Bool = false,
  pub readonly marks: Marks = :unused,
  pub readonly is_delivered: Bool = false,
}

pub Trip is Json

pub fn Trip.new() -> Trip { Trip {} }

// Each wrong guest and each hint costs a star. Getting there is worth one.
pub fn Trip.stars(self) -> Stars {
  hints = (if @is_spelled_out { 1 } else { 0 }) + (if @marks == :unused { 0 } else { 1 })
  max(3 - Int(@refused.size) - hints, 1)
}

// Notes go by their errands' numbers. One that has arrived stays in hand until it's put down, so
// that a second press can't hand the same guest a dish.
pub type Satchel { pub readonly in_hand: Size? = none, trips: Map<Size, Trip> = Map() }
  // Each note remembers its hints and wrong guests, whatever is picked up or put down.
  claim every method except [offer, use_hint] { identical(@trips, old @trips) }
  claim every method except [pick_up, put_down] { @in_hand == old @in_hand }

pub Satchel is Json

pub fn Satchel.new() -> Satchel { Satchel {} }

pub fn Satchel.trip(self, number: Size) -> Trip { @trips.get(number) else Trip() }

// The stars of each note that has arrived, out of the first `count`.
pub fn Satchel.earned(self, count: Size) -> List<Int> {
  List
    .filled_by(count, number => @trip(number))
    .filter(trip => trip.is_delivered)
    .map(trip => Int(trip.stars()))
}

pub fn Satchel.pick_up(edit self, number: Size) {
  claim @in_hand == if @trip(number).is_delivered { old @in_hand } else { some(number) }

  if not @trip(number).is_delivered { @in_hand = number }
}

pub fn Satchel.put_down(edit self) { @in_hand = none }

// Only the note in hand can change, and not once it has arrived.
spec fn keeps_the_rest(before: Satchel, after: Satchel) -> Bool {
  every number: Size {
    if before.in_hand != number or before.trip(number).is_delivered {
      after.trip(number) == before.trip(number)
    }
  }
}

pub fn Satchel.offer(edit self, guest: Id, writer: Id, reader: Id) {
  claim keeps_the_rest(old self, self)
  claim if guest == writer { identical(self, old self) }
  claim if @in_hand is some(number) and guest != writer {
    @trip(number).is_delivered == ((old self).trip(number).is_delivered or guest == reader)
  }

  claim if @in_hand is some(number) and guest == reader {
    @trip(number).stars() == (old self).trip(number).stars()
  }

  number = @in_hand else return
  var trip = @trip(number)
  if trip.is_delivered or guest == writer { return }
  if guest == reader {
    trip.is_delivered = true
  } else if not trip.refused.has(guest) {
    trip.refused.push(guest)
  }

  @trips[number] = trip
}

pub fn Satchel.use_hint(edit self, hint: Hint) {
  claim keeps_the_rest(old self, self)
  claim every number: Size {
    @trip(number).is_delivered == (old self).trip(number).is_delivered
      and @trip(number).stars() <= (old self).trip(number).stars()
  }

  number = @in_hand else return
  var trip = @trip(number)
  if trip.is_delivered { return }
  match hint {
    :spell_out => trip.is_spelled_out = true
    :mark => trip.marks = :shown
    :clear_marks => if trip.marks == :shown { trip.marks = :cleared }
  }

  @trips[number] = trip
}
