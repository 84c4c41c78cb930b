// The errands of the meal. They begin close to home, and go on for as long as the player likes.
import random { Rng }
import ./chance { pick }
import ./clues { Colors, Description, describes_just, has_no_colors }
import ./family { Id }
import ./reunion { Reunion }
import ./seating

// Each dish goes to this relation on its first round, if the player has one.
pub table Dish | relation: Str {
  bread        | "first cousin"
  gravy        | "second cousin once removed"
  tea          | "great-aunt"
  flowers      | "great-great-great-grandmother"
  peas         | "second cousin's husband"
  lemonade     | "third cousin twice removed"
  pie          | "fourth cousin"
  cake         | "fifth cousin once removed"
}

pub fn dish_for(number: Size) -> Dish { Dish.all[number % Dish.all.size] }

pub data Errand { dish: Dish, target: Id, description: Description }

// Errands are numbered from 0, and a reunion always has the same ones.
pub fn errand(reunion: Reunion, number: Size, colors: Colors = :included) -> Errand {
  // The player can't hand a dish to herself, so such an errand could never be finished.
  claim result.target < reunion.size() and result.target != reunion.player
  claim result.target == target_of(reunion, number)
  claim describes_just(reunion, result.target, result.description)
  claim if colors == :left_out { has_no_colors(result.description.clues) }

  var rng = draws_for(reunion, number)
  target = choose_target(reunion, number, edit rng)
  Errand {
    dish: dish_for(number),
    target,
    description: clues.describe(reunion, target, colors, edit rng),
  }
}

// Whom an errand is for, without the work of describing them.
pub fn target_of(reunion: Reunion, number: Size) -> Id {
  var rng = draws_for(reunion, number)
  choose_target(reunion, number, edit rng)
}

fn draws_for(reunion: Reunion, number: Size) -> Rng { random.stream(reunion.seed, number + 1) }

pub proof fn colors_change_no_target(reunion: Reunion, number: Size) {
  claim if errand(reunion, number, :included) returns usual {
    if errand(reunion, number, :left_out) returns plain {
      plain.target == usual.target and plain.dish == usual.dish
    }
  }
}

fn choose_target(reunion: Reunion, number: Size, edit rng: Rng) -> Id {
  claim result < reunion.size() and result != reunion.player

  guests = reunion.family.ids().filter(id => id != reunion.player)
  if Dish.all.get(number) is some(dish) {
    var wanted = guests.filter(id => reunion.relation(id) == dish.relation)
    if number == 0 { wanted = nearest_few(reunion, wanted) }
    if not wanted.is_empty() { return pick(wanted, edit rng) }
  }

  // Most guests are distant cousins, so it's the relation that's drawn first.
  var relations = List<Text>()
  for id in guests {
    if not relations.has(reunion.relation(id)) { relations.push(reunion.relation(id)) }
  }

  relation = pick(relations, edit rng)
  pick(guests.filter(id => reunion.relation(id) == relation), edit rng)
}

// The first errand shouldn't be a long walk. It's measured in the usual seating, so that moving the
// branches round never changes whom a link's errands are for.
fn nearest_few(reunion: Reunion, guests: [Id]) -> List<Id> {
  seat_of = seating.by_birth(reunion.family).seat_of
  var nearest = guests.sorted_by(id => (Int(seat_of[id]) - seat_of[reunion.player]).abs())
  nearest.truncate(2)
  nearest
}
