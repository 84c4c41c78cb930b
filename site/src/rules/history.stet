// Makes up eight generations of marriages and children. The same seed gives the same family.
import random { Rng }
import ./chance { happens, pick }
import ./family { Family, Id, Parents, Person, Sex, age_of, generation_count }
import ./kinship { is_born_in, is_one_family }
import ./looks
import ./names

// How many children each generation has. With those who marry in, that's about 3,000 guests.
const births = [4, 12, 34, 96, 260, 600, 1150]
const most_children = 5

// The chance that someone in each generation stays single.
const single_chances = [0.0, 0.0, 0.05, 0.08, 0.1, 0.12, 0.22]

const remarriage_chance = 0.08
const same_sex_chance = 0.03

// Now and then two distant cousins marry, which is how guests come to be related twice over.
// Third cousins are eight steps apart.
const cousin_chance = 0.06
const fewest_steps_to_marry = 8

// `kin` was born into the family. `spouse` may have been too.
data Couple { kin: Id, spouse: Id }

type History { family: Family, rng: Rng, taken_names: Set<Text> = Set() }
  claim looks_are_inherited(@family) and is_one_family(@family)
  claim every method { @family.people.starts_with(old @family.people) }

// Every child has the nose, the hair color and the hair texture of one recorded parent or the
// other.
pub spec fn looks_are_inherited(family: Family) -> Bool {
  every child in family.people { takes_after(family.people, child.parents, child.looks) }
}

spec fn takes_after(people: [Person], parents: Parents?, child: looks.Looks) -> Bool {
  recorded = parents else return true
  if recorded.mother >= people.size or recorded.father >= people.size { return false }
  (mother, father) = (people[recorded.mother].looks, people[recorded.father].looks)
  (child.nose == mother.nose or child.nose == father.nose)
    and (child.hair_color == mother.hair_color or child.hair_color == father.hair_color)
    and (child.hair_texture == mother.hair_texture or child.hair_texture == father.hair_texture)
}

pub fn generate(seed: Int) -> Family {
  claim looks_are_inherited(result) and is_one_family(result)

  var history = History { family: Family(), rng: random.new(seed) }
  founder = history.add_newcomer(:female, 0, spouse: none)
  var children = history.raise_children([history.marry_newcomer(founder, :male)], births[0])
  for generation in 1..generation_count - 1 {
    couples = history.marry_off(children, single_chances[generation])
    children = history.raise_children(couples, births[generation])
  }

  history.family
}

// Returns the new couples who can have children.
fn History.marry_off(edit self, generation: [Id], single_chance: F64) -> List<Couple> {
  proved require every kin in generation { is_born_in(@family, kin) }
  claim every couple in result { is_born_in(@family, couple.kin) }

  var couples = List<Couple>()
  for kin in generation {
    if not @family.spouses[kin].is_empty() or happens(single_chance, edit @rng) { continue }
    sex = @family.people[kin].sex

    if happens(cousin_chance, edit @rng) and @meet_cousin(kin, generation) is some(spouse) {
      @family.marry(kin, spouse)
      couples.push(Couple { kin, spouse })
    } else if age_of(@family.people[kin].generation) != :portrait
        and happens(same_sex_chance, edit @rng) {
      _ = @marry_newcomer(kin, sex)
    } else {
      couples.push(@marry_newcomer(kin, opposite(sex)))
      if happens(remarriage_chance, edit @rng) { couples.push(@marry_newcomer(kin, opposite(sex))) }
    }
  }

  couples
}

fn opposite(sex: Sex) -> Sex {
  if sex == :female { :male } else { :female }
}

fn History.meet_cousin(edit self, kin: Id, generation: [Id]) -> Id? {
  suitors = @rng.sample(generation, 4)
  suitors.first_where(suitor => can_marry(@family, kin, suitor))
}

fn can_marry(family: Family, kin: Id, suitor: Id) -> Bool {
  family.spouses[suitor].is_empty()
    and family.people[suitor].sex != family.people[kin].sex
    and kinship.ties(family, kin, suitor).all(tie => tie.steps() >= fewest_steps_to_marry)
}

fn History.marry_newcomer(edit self, kin: Id, sex: Sex) -> Couple {
  proved require is_born_in(@family, kin)

  Couple { kin, spouse: @add_newcomer(sex, @family.people[kin].generation, spouse: kin) }
}

// Every couple has one child, and the rest of the total are shared out by lot.
fn History.raise_children(edit self, couples: [Couple], total: Int) -> List<Id> {
  proved require every couple in couples { is_born_in(@family, couple.kin) }
  claim every child in result { is_born_in(@family, child) }

  var lots = List.filled_by(couples.size * (most_children - 1), lot => lot % couples.size)
  @rng.shuffle(edit lots)
  lots.truncate(total - couples.size)

  var counts = List.filled(couples.size, 1)
  for lot in lots { counts[lot] += 1 }

  var children = List<Id>()
  for index, couple in couples {
    for _ in 0..counts[index] { children.push(@add_child(couple)) }
  }

  children
}

fn History.add_child(edit self, couple: Couple) -> Id {
  proved require is_born_in(@family, couple.kin)
  claim is_born_in(@family, result)

  kin = copy @family.people[couple.kin]
  parents = if kin.sex == :female {
    Parents { mother: couple.kin, father: couple.spouse }
  } else {
    Parents { mother: couple.spouse, father: couple.kin }
  }

  inherited = looks.inherit(kin.looks, @family.people[couple.spouse].looks, edit @rng)
  sex = pick(Sex.all, edit @rng)
  @add(sex, kin.generation + 1, copy @family.people[parents.father].surname, parents, inherited)
}

// Only the founder comes without a spouse.
fn History.add_newcomer(edit self, sex: Sex, generation: Int, spouse: Id?) -> Id {
  proved require if spouse is some(kin) { is_born_in(@family, kin) } else { @family.size() == 0 }

  @add(
    sex,
    generation,
    names.any_surname(edit @rng),
    none,
    looks.newcomer(edit @rng),
    spouse: spouse,
  )
}

fn History.add(
  edit self,
  sex: Sex,
  generation: Int,
  surname: Text,
  parents: Parents?,
  face: looks.Looks,
  spouse: Id? = none,
) -> Id {
  proved require takes_after(@family.people, parents, face)
  proved require if parents is some(couple) {
    is_born_in(@family, couple.mother) or is_born_in(@family, couple.father)
  } else {
    @family.size() == 0 or (spouse is some(kin) and is_born_in(@family, kin))
  }

  name = names.christen(sex, generation, surname, edit @taken_names, edit @rng)
  style = looks.any_style(sex == :male and age_of(generation) != :child, edit @rng)
  id = @family.add(Person { name, surname, sex, parents, generation, looks: face, style })
  if spouse is some(kin) { @family.marry(kin, id) }
  id
}
