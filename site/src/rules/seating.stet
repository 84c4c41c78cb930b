// Who sits where. Seats are numbered from the left end of the table.
import ./family { Family, Id }

pub type Seat = Size

// Each list undoes the other, so every guest has just one seat and every seat just one guest.
pub type Seating { pub readonly guest_at: List<Id>, pub readonly seat_of: List<Seat> }
  claim @guest_at.size == @seat_of.size
  claim every id, seat in @seat_of { @guest_at.get(seat) == id }
  claim every seat, id in @guest_at { @seat_of.get(id) == seat }

pub proof fn nobody_has_two_seats(seating: Seating, one: Seat, other: Seat) {
  require one < other < seating.guest_at.size
  claim seating.guest_at[one] != seating.guest_at[other]
}

fn Seating.new(guests: Size) -> Seating {
  Seating {
    guest_at: List.filled_by(guests, seat => seat),
    seat_of: List.filled_by(guests, id => id),
  }
}

// The guest changes places with whoever has that seat.
fn Seating.move(edit self, guest: Id, seat: Seat) {
  (other, old_seat) = (@guest_at[seat], @seat_of[guest])
  @guest_at.swap(seat, old_seat)
  @seat_of.swap(guest, other)
}

// At least this many guests should sit to each side of the player.
const fewest_to_each_side = 200

// The usual seating, in which the founders' children and their branches sit in order of birth.
pub fn by_birth(family: Family) -> Seating {
  claim result.seat_of.size == family.size()

  seat_everyone(family, children_of(family))
}

// If the usual seating has the player near an end, the branches move round until she isn't.
pub fn arrange(family: Family, player: Id) -> Seating {
  claim result.seat_of.size == family.size()

  var children = children_of(family)
  for _ in 0..children[0].size {
    seating = seat_everyone(family, children)
    if fewest_to_each_side <= seating.seat_of[player] < family.size() - fewest_to_each_side {
      return seating
    }

    children[0] = children[0][1..] + children[0][..1]
  }

  // A small family has no such seat for her.
  by_birth(family)
}

// Each couple sits side by side, with their descendants spreading out to the left and the right. So
// every branch of the family has a stretch of the table to itself.
fn seat_everyone(family: Family, children: [List<Id>]) -> Seating {
  claim result.seat_of.size == family.size()

  var order = List<Id>()
  line_up(family, children, 0, edit order)

  var seating = Seating(family.size())
  for seat, guest in order { seating.move(guest, seat) }
  seating
}

fn line_up(family: Family, children: [List<Id>], host: Id, edit order: List<Id>) {
  if not is_host(family, host) { return }

  (left, right) = match family.spouses[host] {
    [first, second] => (children[first][..], children[second][..])
    else => halves(children[host])
  }

  for child in left { line_up(family, children, child, edit order) }
  order.extend(household(family, host))
  for child in right { line_up(family, children, child, edit order) }
}

fn halves(ids: [Id]) -> ([Id], [Id]) { (ids[..ids.size / 2], ids[ids.size / 2..]) }

// Everyone else sits with their spouse's side of the family. When two cousins have married, the
// one who was recorded first is the host.
pub fn is_host(family: Family, id: Id) -> Bool {
  is_kin(family, id)
    and not family.spouses[id].any(spouse => spouse < id and is_kin(family, spouse))
}

fn is_kin(family: Family, id: Id) -> Bool { id == 0 or family.people[id].parents is not none }

// A host and their spouses, as they sit. Someone who has married twice keeps the two apart.
pub fn household(family: Family, host: Id) -> List<Id> {
  match family.spouses[host] {
    [first, second] => [first, host, second]
    else => [host] + family.spouses[host]
  }
}

fn children_of(family: Family) -> List<List<Id>> {
  var children = List.filled(family.size(), List<Id>())
  for id, person in family.people {
    parents = person.parents else continue
    children[parents.mother].push(id)
    children[parents.father].push(id)
  }

  children
}
