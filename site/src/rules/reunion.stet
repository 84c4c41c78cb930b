// One reunion: a family, where they sit, and which of them is the player.
import random
import ./family { Family, Id, Person }
import ./history
import ./kinship { Tie, is_relationship, is_tie }
import ./seating { Seat, Seating }
import ./terms

pub type Reunion {
  pub readonly seed: Int,
  pub readonly family: Family,
  pub readonly seating: Seating,
  pub readonly player: Id,
  // All that each guest is to the player, with the closest first. `relation` gives that.
  pub readonly relations: List<List<Text>>,
}
  claim @seating.seat_of.size == @family.size() and @relations.size == @family.size()
  claim every guest, words in @relations {
    names_every_relationship(@family, @player, guest, words)
  }
  claim every guest, words in @relations { begins_with_closest(@family, @player, guest, words) }

// The words name each relationship that the guest has to the player, and nothing else.
pub spec fn names_every_relationship(family: Family, player: Id, guest: Id, words: [Text]) -> Bool {
  (every tie: Tie {
    if is_relationship(family, player, guest, tie) { words.has(terms.term(family, tie)) }
  })
    and every word in words {
      any tie: Tie {
        is_relationship(family, player, guest, tie) and terms.term(family, tie) == word
      }
    }
}

spec fn begins_with_closest(family: Family, player: Id, guest: Id, words: [Text]) -> Bool {
  if player < family.size() and kinship.closest(family, player, guest) returns some(tie) {
    words.first() == terms.term(family, tie)
  }
}

pub fn generate(seed: Int) -> Reunion {
  claim history.looks_are_inherited(result.family) and result.seed == seed
  claim every from in 0..result.size() {
    every to in 0..result.size() {
      any tie: Tie { is_tie(result.family, from, to, tie) }
    }
  } by {
    kinship.any_two_have_a_tie(result.family, from, to)
  }

  family = history.generate(seed)
  Reunion(family, choose_player(family, seed), seed: seed)
}

pub fn Reunion.new(take family: Family, player: Id, seed: Int = 0) -> Reunion {
  relations = List.filled_by(family.size(), id => relations_to(family, player, id))
  Reunion { seed, seating: seating.arrange(family, player), family, player, relations }
}

// The same table with a guest in the player's part, so that every relation counts from them.
pub fn Reunion.seen_by(self, guest: Id) -> Reunion {
  claim result.player == guest
  claim identical(result.family, @family) and identical(result.seating, @seating)

  relations = List.filled_by(@size(), id => relations_to(@family, guest, id))
  Reunion { seed: @seed, family: @family, seating: @seating, player: guest, relations }
}

fn relations_to(family: Family, player: Id, guest: Id) -> List<Text> {
  claim names_every_relationship(family, player, guest, result)
  claim begins_with_closest(family, player, guest, result)

  found = kinship.relationships(family, player, guest)
  words = found.map(tie => terms.term(family, tie))
  prove every tie: Tie {
    if is_relationship(family, player, guest, tie) { words.has(terms.term(family, tie)) }
  } by {
    if found.find_where(listed => listed.is_same_relationship(tie)) is some(at) {
      terms.one_relationship_has_one_term(family, found[at], tie)
    }
  }

  words
}

// The player is a single young woman with a sibling and a first cousin. She comes from the middle
// of her generation, so that the table seldom has to be rearranged to run a long way to each side.
fn choose_player(family: Family, seed: Int) -> Id {
  peers = family.ids()
    .filter(id => family.people[id].age() == :adult and family.people[id].parents is not none)
  var candidates = peers[peers.size / 4..peers.size * 3 / 4].filter(
    id => family.people[id].sex == :female and family.spouses[id].is_empty()
  )
  var rng = random.stream(seed, 0)
  rng.shuffle(edit candidates)
  candidates.first_where(id => has_company(family, id, peers)) else candidates[0]
}

fn has_company(family: Family, id: Id, peers: [Id]) -> Bool {
  nearby = peers.filter(peer => (Int(peer) - id).abs() <= 10)
  relations = nearby.flat_map(peer => relations_to(family, id, peer))
  relations.count(it => it == "first cousin") >= 3
    and (relations.has("sister") or relations.has("brother"))
}

pub fn Reunion.size(self) -> Size { @family.size() }
pub fn Reunion.person(self, id: Id) -> read Person { @family.people[id] }
pub fn Reunion.seat(self, id: Id) -> Seat { @seating.seat_of[id] }

pub fn Reunion.seats_from_player(self, id: Id) -> Int { (Int(@seat(id)) - @seat(@player)).abs() }

pub fn Reunion.tie(self, from: Id, to: Id) -> Tie {
  claim is_tie(@family, from, to, result)
  claim every tie: Tie {
    if is_tie(@family, from, to, tie) { result.steps() <= tie.steps() }
  }

  // Of two that are as short, blood comes before marriage, and a full relative before a half one.
  claim every tie: Tie {
    if is_tie(@family, from, to, tie) and tie.steps() == result.steps() {
      result.marriages() <= tie.marriages()
        and (result.marriages() < tie.marriages()
          or not result.is_half(@family)
          or tie.is_half(@family))
    }
  }

  kinship.closest(@family, from, to)
    else panic("every guest descends from the founders, or married someone who does")
}

// What `to` is to `from`, by their closest tie. From the player, use `relation`.
pub fn Reunion.term(self, from: Id, to: Id) -> Text { terms.term(@family, @tie(from, to)) }

// What a guest is to the player, by their closest tie. This is only looked up, so it's quick.
pub fn Reunion.relation(self, guest: Id) -> Str {
  claim if @tie(@player, guest) returns closest { result == terms.term(@family, closest) }

  @relations[guest][0]
}
