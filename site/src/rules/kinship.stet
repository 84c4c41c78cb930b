// Works out how two people are related, from the records alone.
import ./family { Family, Id, Line, is_line }

// One way of being related: two lines of descent that meet at a shared ancestor. `up` begins with
// `from` or a spouse of theirs, and `down` with `to` or a spouse of theirs.
pub data Tie { from: Id, up: Line, down: Line, to: Id } where up.size >= 1 and down.size >= 1

// This is what it means for a tie to be true. Everything below is proved against it.
pub spec fn is_tie(family: Family, from: Id, to: Id, tie: Tie) -> Bool {
  tie.from == from
    and tie.to == to
    and starts_from(family, from, tie.up)
    and starts_from(family, to, tie.down)
    and tie.up[tie.up.size - 1] == tie.down[tie.down.size - 1]
}

spec fn starts_from(family: Family, id: Id, line: [Id]) -> Bool {
  is_line(family, line)
    and (line[0] == id or (family.spouses.get(id) is some(spouses) and spouses.has(line[0])))
}

pub fn Tie.marriages(self) -> Int {
  claim result == [@up[0] != @from, @down[0] != @to].count(is_spouse => is_spouse)

  (if @up[0] == @from { 0 } else { 1 }) + (if @down[0] == @to { 0 } else { 1 })
}

// Going to a parent, a child or a spouse is one step.
pub fn Tie.steps(self) -> Int {
  claim result == @path().size - 1

  @up.size - 1 + @down.size - 1 + @marriages()
}

// Whether the two lines come down from different couples, who have only the ancestor in common.
pub fn Tie.is_half(self, family: Family) -> Bool {
  claim if is_tie(family, @from, @to, self) {
    result
      == (@up.size > 1
        and @down.size > 1
        and family.people[@up[@up.size - 2]].parents
          != family.people[@down[@down.size - 2]].parents)
  }

  if @up.size < 2 or @down.size < 2 { return false }
  one = family.people.get(@up[@up.size - 2]) else return false
  other = family.people.get(@down[@down.size - 2]) else return false
  one.parents != other.parents
}

// Full relatives share a couple, and any others just the one ancestor.
pub fn Tie.shared_ancestors(self, family: Family) -> List<Id> {
  claim if is_tie(family, @from, @to, self) {
    if @up.size > 1 and @down.size > 1 and not @is_half(family) {
      every id: Id {
        result.has(id) == family.is_parent(id, @down[@down.size - 2])
      }
    } else {
      result == [@down[@down.size - 1]]
    }
  }

  if @up.size < 2 or @down.size < 2 or @is_half(family) { return [@up[@up.size - 1]] }
  parents = family.people[@up[@up.size - 2]].parents else panic("a line goes up through parents")
  [parents.mother, parents.father]
}

// However distant a tie is, nobody is called a full relative unless the two lines share both
// parents.
pub proof fn full_relatives_share_a_couple(family: Family, tie: Tie, parent: Id) {
  require is_tie(family, tie.from, tie.to, tie) and tie.up.size > 1 and tie.down.size > 1
  claim if not tie.is_half(family) {
    family.is_parent(parent, tie.up[tie.up.size - 2])
      == family.is_parent(parent, tie.down[tie.down.size - 2])
  }
}

// Everyone on the way from one person to the other, including both.
pub fn Tie.path(self) -> List<Id> {
  claim if @up.last() == @down.last() { result.first() == @from and result.last() == @to }
  claim every i, id in @up { result[i + 1 + @summit() - @up.size] == id }
  claim every i in 1..@down.size { result[@summit() + i] == @down[@down.size - 1 - i] }

  var path = @up + @down[..@down.size - 1].reversed()
  if @up[0] != @from { path.insert(0, @from) }
  if @down[0] != @to { path.push(@to) }
  path
}

// The shared ancestor's position in the path.
pub fn Tie.summit(self) -> Size {
  if @up[0] == @from { @up.size - 1 } else { @up.size }
}

// From the shared ancestor on, or from the last person but one, what's left of a path is a tie too.
pub proof fn rest_of_path_is_a_tie(family: Family, tie: Tie, at: Size) {
  require is_tie(family, tie.from, tie.to, tie) and tie.path() returns _
  require 1 <= at < tie.steps() and (at >= tie.summit() or at == tie.steps() - 1)
  claim any rest: Tie {
    is_tie(family, tie.path()[at], tie.to, rest) and rest.steps() == tie.steps() - at
  }

  here = tie.path()[at]
  if at >= tie.summit() {
    down = tie.down[..tie.down.size - (at - tie.summit())]
    prove here == down[down.size - 1]
    rest = Tie { from: here, up: [here], down, to: tie.to }
    prove is_tie(family, here, tie.to, rest) and rest.steps() == tie.steps() - at
  } else {
    prove here == tie.up[tie.up.size - 2]
    rest = Tie { from: here, up: [here, tie.to], down: [tie.to], to: tie.to }
    prove is_tie(family, here, tie.to, rest) and rest.steps() == tie.steps() - at
  }
}

// The founder was recorded first. Anyone else who has parents on record was born into the family.
pub spec fn is_born_in(family: Family, id: Id) -> Bool {
  id < family.size() and (id == 0 or family.people[id].parents is not none)
}

// Everyone but the founder has a parent who was born into the family, or else a spouse who was.
pub spec fn is_one_family(family: Family) -> Bool {
  every id in 1..family.size() {
    if family.people[id].parents is some(parents) {
      is_born_in(family, parents.mother) or is_born_in(family, parents.father)
    } else {
      any spouse in family.spouses[id] { is_born_in(family, spouse) }
    }
  }
}

// If nowhere nearer, they meet at the founder.
pub proof fn any_two_have_a_tie(family: Family, from: Id, to: Id) {
  require is_one_family(family) and from < family.size() and to < family.size()
  claim any tie: Tie { is_tie(family, from, to, tie) }

  up = line_to_founder(family, link_to_family(family, from))
  down = line_to_founder(family, link_to_family(family, to))
  prove is_tie(family, from, to, Tie { from, up, down, to })
}

spec fn line_to_founder(family: Family, id: Id) -> [Id] {
  require is_one_family(family) and is_born_in(family, id)
  claim is_line(family, result) and result[0] == id and result.last() == 0
  claim result.size <= id + 1
  decreases id

  parents = family.people[id].parents else return [id]
  parent = if is_born_in(family, parents.mother) { parents.mother } else { parents.father }
  [id] + line_to_founder(family, parent)
}

// Someone who married in is reached through their spouse.
spec fn link_to_family(family: Family, id: Id) -> Id {
  require is_one_family(family) and id < family.size()
  claim is_born_in(family, result) and (result == id or family.spouses[id].has(result))

  if is_born_in(family, id) { return id }
  family.spouses[id].first_where(spouse => is_born_in(family, spouse)) else id
}

fn lines_from_couple(family: Family, id: Id) -> List<Line> {
  require id < family.size()
  claim every line in result { starts_from(family, id, line) }
  claim every line: Line {
    if starts_from(family, id, line) { result.has(line) }
  }

  family.lines_from(id) + family.spouses[id].flat_map(spouse => family.lines_from(spouse))
}

// Returns every way in which two people are related, however distant or roundabout.
pub fn ties(family: Family, from: Id, to: Id) -> List<Tie> {
  require from < family.size() and to < family.size()
  claim every tie in result { is_tie(family, from, to, tie) }
  claim every tie: Tie {
    if is_tie(family, from, to, tie) { result.has(tie) }
  }

  downs = lines_from_couple(family, to)
  lines_from_couple(family, from).flat_map(up => ties_along(from, up, downs, to))
}

fn ties_along(from: Id, up: Line, downs: [Line], to: Id) -> List<Tie> {
  require up.size >= 1 and every down in downs { down.size >= 1 }
  claim every tie: Tie {
    result.has(tie)
      == (tie.from == from
        and tie.up == up
        and downs.has(tie.down)
        and tie.to == to
        and meet(up, tie.down))
  }

  downs.filter(down => meet(up, down)).map(down => Tie { from, up, down, to })
}

fn meet(up: [Id], down: [Id]) -> Bool { up.last() == down.last() }

// The closest tie has the fewest steps. Among those, blood comes before marriage, and then a full
// relative before a half one. Being half adds 1, which is less than a marriage's 2. A tie has two
// marriages at most, so those and the half add 5 at most, which is less than a step's 8.
fn remoteness(family: Family, tie: Tie) -> Int {
  tie.steps() * 8 + tie.marriages() * 2 + (if tie.is_half(family) { 1 } else { 0 })
}

// Returns none only if the two aren't related at all.
pub fn closest(family: Family, from: Id, to: Id) -> Tie? {
  require from < family.size() and to < family.size()
  claim if result is some(best) { is_tie(family, from, to, best) }
  claim every tie: Tie {
    if is_tie(family, from, to, tie) {
      result is some(best)
        and best.steps() <= tie.steps()
        and (best.steps() < tie.steps() or best.marriages() <= tie.marriages())
        and (best.steps() < tie.steps()
          or best.marriages() < tie.marriages()
          or not best.is_half(family)
          or tie.is_half(family))
    }
  }

  ties(family, from, to).min_by(tie => remoteness(family, tie))
}

// Sisters share their grandparents, but that doesn't make them cousins, and a father isn't also his
// daughter's stepfather. Such ties take a detour.
fn Tie.takes_detour(self, family: Family) -> Bool {
  // Only a marriage or a repeated person can make one, so no distant cousin is passed over.
  claim if result and @marriages() == 0 { has_repeats(@path()) }

  path = @path()
  Set.of(path).size < path.size
    or (@down.size == 1
      and @up.size > 1
      and @down[0] != @to
      and family.is_parent(@to, @up[@up.size - 2]))
    or (@up.size == 1
      and @down.size > 1
      and @up[0] != @from
      and family.is_parent(@from, @down[@down.size - 2]))
}

spec fn has_repeats(ids: [Id]) -> Bool {
  any later in 0..ids.size {
    any earlier in 0..later { ids[earlier] == ids[later] }
  }
}

// Every kind of detour can be cut short, so the closest tie never takes one.
proof fn a_detour_has_a_shortcut(family: Family, tie: Tie) {
  require is_tie(family, tie.from, tie.to, tie) and tie.takes_detour(family)
  claim any shorter: Tie { is_shortcut(family, tie, shorter) }

  // If somebody comes up twice, leave out all that's in between. Either end may come up in either
  // line, or the lines may meet too early.
  Tie { from, up, down, to } = tie
  if from == to {
    prove is_shortcut(family, tie, Tie { from, up: [from], down: [to], to })
  } else if up[1..].find(from) is some(at) {
    prove is_shortcut(family, tie, Tie { from, up: up[at + 1..], down, to })
  } else if down[1..].find(to) is some(at) {
    prove is_shortcut(family, tie, Tie { from, up, down: down[at + 1..], to })
  } else if up[0] != from and down.find(from) is some(at) {
    prove is_shortcut(family, tie, Tie { from, up: [from], down: down[..at + 1], to })
  } else if down[0] != to and up.find(to) is some(at) {
    prove is_shortcut(family, tie, Tie { from, up: up[..at + 1], down: [to], to })
  } else if up[..up.size - 1].find_where(id => down.has(id)) is some(i)
      and down.find(up[i]) is some(j) {
    prove is_shortcut(family, tie, Tie { from, up: up[..i + 1], down: down[..j + 1], to })
  } else {
    // Nobody comes up twice, so the tie goes round by a marriage to somebody's own parent.
    prove every j in 0..up.size {
      every i in 0..j { up[j] < up[i] }
    }

    prove every j in 0..down.size {
      every i in 0..j { down[j] < down[i] }
    }

    prove not has_repeats(tie.path())
    if down.size == 1 {
      prove is_shortcut(family, tie, Tie { from, up: up[..up.size - 1] + [to], down: [to], to })
    } else {
      prove is_shortcut(family, tie, Tie {
        from,
        up: [from],
        down: down[..down.size - 1] + [from],
        to,
      })
    }
  }
}

spec fn is_shortcut(family: Family, tie: Tie, shorter: Tie) -> Bool {
  is_tie(family, tie.from, tie.to, shorter) and shorter.steps() < tie.steps()
}

// Full relatives have a tie through each of a couple, and those two are one relationship. So
// are a marriage's two ties, which meet at one spouse or at the other.
pub fn Tie.is_same_relationship(self, other: Tie) -> Bool {
  self == other
    or (@is_marriage() and other.is_marriage())
    or (@up.size > 1
      and @down.size > 1
      and @up[..@up.size - 1] == other.up[..other.up.size - 1]
      and @down[..@down.size - 1] == other.down[..other.down.size - 1])
}

fn Tie.is_marriage(self) -> Bool { @steps() == 1 and @marriages() == 1 }

// A true tie that takes no detour.
pub spec fn is_relationship(family: Family, from: Id, to: Id, tie: Tie) -> Bool {
  is_tie(family, from, to, tie) and not tie.takes_detour(family)
}

// Returns each separate relationship between two people, with the closest first.
pub fn relationships(family: Family, from: Id, to: Id) -> List<Tie> {
  require from < family.size() and to < family.size()
  claim result.first() == closest(family, from, to)
  claim every tie in result { is_relationship(family, from, to, tie) }
  claim every tie: Tie {
    if is_relationship(family, from, to, tie) {
      any listed in result { listed.is_same_relationship(tie) }
    }
  }

  claim every later in 0..result.size {
    every earlier in 0..later {
      not result[earlier].is_same_relationship(result[later])
        and result[earlier].steps() <= result[later].steps()
    }
  }

  sorted = ties(family, from, to).sorted_by(tie => remoteness(family, tie))

  // The first is the closest, and the loop keeps it, since a detour could have been cut short.
  prove sorted.first() == closest(family, from, to)
  prove if sorted.first() is some(best) { not best.takes_detour(family) } by {
    if sorted.first() is some(best) and best.takes_detour(family) {
      a_detour_has_a_shortcut(family, best)
    }
  }

  var found = List<Tie>()
  for at, tie in sorted {
    invariant found.first() == sorted[..at].first()
    invariant every done in sorted[..at] {
      done.takes_detour(family) or any listed in found { listed.is_same_relationship(done) }
    }

    invariant every listed in found { sorted[..at].has(listed) and not listed.takes_detour(family) }
    invariant every later in 0..found.size {
      every earlier in 0..later {
        not found[earlier].is_same_relationship(found[later])
          and found[earlier].steps() <= found[later].steps()
      }
    }

    if tie.takes_detour(family) or found.any(other => other.is_same_relationship(tie)) { continue }
    found.push(tie)
  }

  found
}
