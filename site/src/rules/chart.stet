// The layout of the family tree. Everyone hangs straight above their own seat, in their
// generation's row, so that the tree and the table always line up.
import ./camera { middle_of }
import ./family { Id, generation_count }
import ./reunion { Reunion }
import ./seating

// The line from a couple down to one of their children. It `strays` if that child has gone to sit
// with a cousin whom they married.
pub data Branch { child: Id, generation: Int, from: F64, to: F64, strays: Bool }

// A host and their spouses. `room` is how many seats of their row they can spread their faces over.
pub data Household { key host: Id, members: List<Id>, generation: Int, center: F64, room: F64 }

pub fn position(reunion: Reunion, id: Id) -> F64 { middle_of(reunion.seat(id)) }

pub fn branch_to(reunion: Reunion, child: Id) -> Branch? {
  person = reunion.person(child)
  parents = try person.parents
  Branch {
    child,
    generation: person.generation,
    from: (position(reunion, parents.mother) + position(reunion, parents.father)) / 2.0,
    to: position(reunion, child),
    strays: not seating.is_host(reunion.family, child),
  }
}

pub fn branches(reunion: Reunion) -> List<Branch> {
  reunion.family.ids().filter_map(id => branch_to(reunion, id))
}

// A stray branch can run for a thousand seats, so it's only worth drawing near one of its ends.
pub fn Branch.shows_between(self, first: F64, end: F64) -> Bool {
  if @strays { return first <= @from <= end or first <= @to <= end }
  max(@from, @to) >= first and min(@from, @to) <= end
}

// Returns the households row by row, from left to right.
pub fn households(reunion: Reunion) -> List<Household> {
  weights = count_descendants(reunion)
  var rows = List.filled(generation_count, List<Household>())
  for host in reunion.seating.guest_at {
    if not seating.is_host(reunion.family, host) { continue }
    members = seating.household(reunion.family, host)
    generation = reunion.person(host).generation
    center = center_of(members, reunion)
    rows[generation].push(Household {
      host,
      members,
      generation,
      center,
      room: 3.0 * F64(weights[host]),
    })
  }

  for edit row in rows { give_way(edit row, weights) }
  rows.flat_map(row => row)
}

fn center_of(members: [Id], reunion: Reunion) -> F64 {
  members.sum(id => position(reunion, id)) / F64(members.size)
}

fn count_descendants(reunion: Reunion) -> List<Int> {
  var counts = List.filled(reunion.size(), 0)
  for id in reverse 0..reunion.size() {
    parents = reunion.person(id).parents else continue
    counts[parents.mother] += counts[id] + 1
    counts[parents.father] += counts[id] + 1
  }

  counts
}

// As with the towns on a map, a smaller household makes way for a larger one.
fn give_way(edit row: List<Household>, weights: [Int]) {
  for i in 0..row.size {
    weight = weights[row[i].host]
    left = row[..i].last_where(other => weights[other.host] >= weight)?.center
    right = row[i + 1..].first_where(other => weights[other.host] >= weight)?.center
    for center in [left, right].filter_map(it => it) {
      row[i].room = min(row[i].room, (center - row[i].center).abs())
    }
  }
}

// Whether the household's faces can be drawn without touching a neighbor's, who may be three, if a
// seat is `scale` pixels wide and a face needs `pitch`.
fn Household.has_room(self, scale: F64, pitch: F64) -> Bool {
  scale >= pitch or @room * scale >= F64(@members.size + 3) / 2.0 * pitch
}

// Chooses the faces to draw. Those on the `route` always show, and any others make way for them.
pub fn faces_to_draw(
  reunion: Reunion,
  nearby: [Household],
  route: [Id],
  scale: F64,
  pitch: F64,
) -> List<Household> {
  var on_route = List<Household>(), others = List<Household>()
  for household in nearby {
    has_room = household.has_room(scale, pitch)
    if household.members.any(id => route.has(id)) {
      on_route.push(if has_room { household } else { household.only(route, reunion) })
    } else if has_room {
      others.push(household)
    }
  }

  face_width = pitch / scale
  push_apart(edit on_route, face_width)
  others.filter(other => on_route.all(it => it.overlap(other, face_width) <= 0.0)) + on_route
}

fn Household.only(self, people: [Id], reunion: Reunion) -> Household {
  members = @members.filter(id => people.has(id))
  Household { ..self, members, center: center_of(members, reunion) }
}

// By how many seats two households' faces run into each other.
fn Household.overlap(self, other: Household, face_width: F64) -> F64 {
  if @generation != other.generation { return 0.0 }
  F64(@members.size + other.members.size) / 2.0 * face_width - (@center - other.center).abs()
}

// A route passes through a row twice at most, once on the way up and once on the way down.
fn push_apart(edit households: List<Household>, face_width: F64) {
  for i in 1..households.size {
    shift = max(households[i - 1].overlap(households[i], face_width), 0.0) / 2.0
    households[i - 1].center -= shift
    households[i].center += shift
  }
}

// For each guest, how many generations the player has to go up to find an ancestor whom they share.
// It's 0 for herself, and none for someone who shares no blood with her.
pub fn generations_back(reunion: Reunion) -> List<Int?> {
  var found = List<Int?>.filled(reunion.size(), none)
  for line in reunion.family.lines_from(reunion.player) {
    found[line[line.size - 1]] = line.size - 1
  }

  for id, person in reunion.family.people {
    parents = person.parents else continue
    found[id] = [found[id], found[parents.mother], found[parents.father]].filter_map(it => it).min()
  }

  found
}
