// Describes a guest, one detail at a time, until the description fits nobody else.
import random { Rng }
import ./family { Id, Sex }
import ./kinship { Tie, is_relationship }
import ./looks { HairColor, HairTexture, Nose, Outfit }
import ./reunion { Reunion }
import ./seating { Seat }
import ./terms { by_sex }

pub type Clue =
  | relation(Text)
  | sex(sex: Sex, is_child: Bool)
  | hair_color(HairColor)
  | hair_texture(HairTexture)
  | nose(Nose)
  | outfit(Outfit)
  | glasses(Bool)
  | grandparent(full_name: Text)
  | name(Text)
  | seat(Seat)

// How an errand or a note says whom it's for.
pub data Description {
  // The first is the relation, and the rest are its details.
  clues: List<Clue>,
  // For each clue, the guests who fit it and all those before it.
  fitting: List<List<Id>>,
}

// Everyone who has the relation. The player can have them marked.
pub fn Description.candidates(self) -> [Id] { @fitting[0] }

pub fn Description.first_missed_by(self, guest: Id) -> Clue {
  missed = @fitting.find_where(left => not left.has(guest))
    else panic("only the right guest fits every clue")
  @clues[missed]
}

// Whether a description may give the color of somebody's clothes or hair.
pub type Colors = included | left_out

fn is_color(clue: Clue) -> Bool { clue is :hair_color(_) | :outfit(_) }

// A guest fits a relation even if they also have a closer one, so no reading of an errand finds
// a second guest.
pub fn fits(reunion: Reunion, guest: Id, clue: Clue) -> Bool {
  claim if clue is :relation(term) and guest < reunion.size() {
    result == any tie: Tie {
      is_relationship(reunion.family, reunion.player, guest, tie)
        and terms.term(reunion.family, tie) == term
    }
  }

  person = reunion.family.people.get(guest) else return false
  match clue {
    :relation(term) => reunion.relations[guest].has(term)
    :sex(sex, is_child) => person.sex == sex and (person.age() == :child) == is_child
    :hair_color(color) => person.hair_color() == color
    :hair_texture(texture) => person.looks.hair_texture == texture
    :nose(nose) => person.looks.nose == nose
    :outfit(outfit) => person.style.outfit == outfit
    :glasses(has_glasses) => person.style.has_glasses == has_glasses
    :grandparent(name) => person.parents is some(parents)
      and (has_parent_named(reunion, parents.mother, name)
        or has_parent_named(reunion, parents.father, name))
    :name(name) => person.name == name
    :seat(seat) => reunion.seat(guest) == seat
  }
}

// Two guests can have the same name, and the player is told nothing but the name.
fn has_parent_named(reunion: Reunion, child: Id, name: Str) -> Bool {
  parents = reunion.person(child).parents else return false
  reunion.person(parents.mother).full_name() == name
    or reunion.person(parents.father).full_name() == name
}

spec fn fits_all(reunion: Reunion, guest: Id, clues: [Clue]) -> Bool {
  every clue in clues { fits(reunion, guest, clue) }
}

// No detail is idle, and so none is added once there's just one guest left.
spec fn each_rules_somebody_out(reunion: Reunion, clues: [Clue]) -> Bool {
  every i in 0..clues.size {
    any guest in 0..reunion.size() {
      fits_all(reunion, guest, clues[..i]) and not fits(reunion, guest, clues[i])
    }
  }
}

proof fn one_more_is_not_idle(reunion: Reunion, clues: [Clue], clue: Clue) {
  require each_rules_somebody_out(reunion, clues)
  require any guest in 0..reunion.size() {
    fits_all(reunion, guest, clues) and not fits(reunion, guest, clue)
  }

  claim each_rules_somebody_out(reunion, clues + [clue])
}

spec fn lists_who_fits(reunion: Reunion, clues: [Clue], fitting: [List<Id>]) -> Bool {
  fitting.size == clues.size and every i in 0..clues.size {
    every guest in 0..reunion.size() {
      fitting[i].has(guest) == fits_all(reunion, guest, clues[..i + 1])
    }
  }
}

pub spec fn describes_just(reunion: Reunion, target: Id, description: Description) -> Bool {
  each_rules_somebody_out(reunion, description.clues)
    and lists_who_fits(reunion, description.clues, description.fitting)
    and every guest in 0..reunion.size() {
      fits_all(reunion, guest, description.clues) == (guest == target)
    }
}

// This lists what may be said, so a new kind of detail counts as a color until it's added here.
pub spec fn has_no_colors(clues: [Clue]) -> Bool {
  every clue in clues {
    clue is :relation(_)
      | :sex(_, _)
      | :hair_texture(_)
      | :nose(_)
      | :glasses(_)
      | :grandparent(_)
      | :name(_)
      | :seat(_)
  }
}

// The relation counts from the reunion's player.
pub fn describe(reunion: Reunion, target: Id, colors: Colors, edit rng: Rng) -> Description {
  require target < reunion.size()
  claim describes_just(reunion, target, result)
  claim if colors == :left_out { has_no_colors(result.clues) }

  clues = choose_clues(reunion, target, possible_clues(reunion, target, colors, edit rng))
  Description { clues, fitting: narrowing(reunion, clues) }
}

// Takes each of the `possible` clues in turn that's true of the target and rules somebody out. If
// they run out too soon, the seat number settles it.
fn choose_clues(reunion: Reunion, target: Id, possible: [Clue]) -> List<Clue> {
  require target < reunion.size()
  claim every guest in 0..reunion.size() { fits_all(reunion, guest, result) == (guest == target) }
  claim each_rules_somebody_out(reunion, result)
  claim if has_no_colors(possible) { has_no_colors(result) }

  var clues = List<Clue>(), others = reunion.family.ids().filter(guest => guest != target)
  for clue in possible {
    invariant fits_all(reunion, target, clues)
    invariant every guest in 0..reunion.size() {
      if guest != target and fits_all(reunion, guest, clues) { others.has(guest) }
    }

    invariant every guest in others {
      guest < reunion.size() and guest != target and fits_all(reunion, guest, clues)
    }

    invariant each_rules_somebody_out(reunion, clues)
    invariant if has_no_colors(possible) { has_no_colors(clues) }

    remaining = others.filter(guest => fits(reunion, guest, clue))
    if fits(reunion, target, clue) and remaining.size < others.size {
      proof one_more_is_not_idle(reunion, clues, clue)
      clues.push(clue)
      others = remaining
    }
  }

  if not others.is_empty() {
    seat = Clue.seat(reunion.seat(target))
    prove not fits(reunion, others[0], seat)
    proof one_more_is_not_idle(reunion, clues, seat)
    clues.push(seat)
  }

  clues
}

// Who's left after each of the clues in turn.
fn narrowing(reunion: Reunion, clues: [Clue]) -> List<List<Id>> {
  claim lists_who_fits(reunion, clues, result)

  var fitting = List<List<Id>>(), left = reunion.family.ids()
  for at, clue in clues {
    invariant lists_who_fits(reunion, clues[..at], fitting)
    invariant every guest in 0..reunion.size() {
      left.has(guest) == fits_all(reunion, guest, clues[..at])
    }

    left = left.filter(guest => fits(reunion, guest, clue))
    fitting.push(left)
  }

  fitting
}

// All that an errand or a note might say of its guest, in the order that it would. The relation
// always comes first. A crowded one gets as far as a grandparent, which says where to look.
fn possible_clues(reunion: Reunion, target: Id, colors: Colors, edit rng: Rng) -> List<Clue> {
  claim if colors == :left_out { has_no_colors(result) }

  var found = appearance(reunion, target)
  rng.shuffle(edit found)
  if grandparent(reunion, target) is some(elder) {
    found.insert(2, :grandparent(reunion.person(elder).full_name()))
  }

  // This comes last, so that the other details are in the same order either way.
  if colors == :left_out { found.retain(clue => not is_color(clue)) }

  [Clue.relation(reunion.relation(target))] + found + [Clue.name(reunion.person(target).name)]
}

fn grandparent(reunion: Reunion, guest: Id) -> Id? {
  line = try reunion.family.lines_from(guest).first_where(line => line.size == 3)
  line[2]
}

// What can be told about a guest by looking at them.
pub fn appearance(reunion: Reunion, guest: Id) -> List<Clue> {
  person = reunion.person(guest)
  [
    :hair_color(person.hair_color()),
    :hair_texture(person.looks.hair_texture),
    :nose(person.looks.nose),
    :outfit(person.style.outfit),
    :glasses(person.style.has_glasses),
    :sex(person.sex, person.age() == :child),
  ]
}

// The words that follow "someone who".
pub fn words(clue: Clue) -> Text {
  match clue {
    :relation(term) => "is your {term}"
    :sex(sex, true) => "is a {by_sex(sex, "girl", "boy")}"
    :sex(sex, false) => "is a {by_sex(sex, "woman", "man")}"
    :hair_color(color) => "has {color.name} hair"
    :hair_texture(texture) => "has {texture.name} hair"
    :nose(nose) => "has a {nose.words} nose"
    :outfit(outfit) => "is wearing {outfit.name}"
    :glasses(true) => "wears glasses"
    :glasses(false) => "has no glasses"
    :grandparent(name) => "is a grandchild of {name}"
    :name(name) => "is called {name}"
    :seat(seat) => "sits in seat {(seat + 1).with_commas()}"
  }
}
