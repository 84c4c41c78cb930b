// A plain model of kinship and its words. It shares nothing with kinship.stet or terms.stet, and
// has to stay that way. They pair up lines of ancestors, and this walks outward from one person.
import ./family { Family, Id, Sex }

// A row for each generation up to the shared ancestor, and a column for each generation down.
const chart: List<List<Text>> = [
  [
    "self", "daughter", "granddaughter", "great-granddaughter", "great-great-granddaughter",
    "great-great-great-granddaughter", "great-great-great-great-granddaughter",
    "great-great-great-great-great-granddaughter",
  ],
  [
    "mother", "sister", "niece", "great-niece", "great-great-niece", "great-great-great-niece",
    "great-great-great-great-niece", "great-great-great-great-great-niece",
  ],
  [
    "grandmother", "aunt", "first cousin", "first cousin once removed",
    "first cousin twice removed", "first cousin three times removed",
    "first cousin four times removed", "first cousin five times removed",
  ],
  [
    "great-grandmother", "great-aunt", "first cousin once removed", "second cousin",
    "second cousin once removed", "second cousin twice removed",
    "second cousin three times removed", "second cousin four times removed",
  ],
  [
    "great-great-grandmother", "great-great-aunt", "first cousin twice removed",
    "second cousin once removed", "third cousin", "third cousin once removed",
    "third cousin twice removed", "third cousin three times removed",
  ],
  [
    "great-great-great-grandmother", "great-great-great-aunt", "first cousin three times removed",
    "second cousin twice removed", "third cousin once removed", "fourth cousin",
    "fourth cousin once removed", "fourth cousin twice removed",
  ],
  [
    "great-great-great-great-grandmother", "great-great-great-great-aunt",
    "first cousin four times removed", "second cousin three times removed",
    "third cousin twice removed", "fourth cousin once removed", "fifth cousin",
    "fifth cousin once removed",
  ],
  [
    "great-great-great-great-great-grandmother",
    "great-great-great-great-great-aunt",
    "first cousin five times removed",
    "second cousin four times removed",
    "third cousin three times removed",
    "fourth cousin twice removed",
    "fifth cousin once removed",
    "sixth cousin",
  ],
]

pub fn charted(up: Size, down: Size, sex: Sex) -> Text {
  word = chart[up][down]
  if sex == :female { return word }
  word
    .replace("daughter", "son")
    .replace("mother", "father")
    .replace("sister", "brother")
    .replace("niece", "nephew")
    .replace("aunt", "uncle")
}

table in_everyday_words(phrase: Str) -> Str {
  "husband's mother" or "wife's mother"     => "mother-in-law"
  "husband's father" or "wife's father"     => "father-in-law"
  "husband's sister" or "wife's sister"     => "sister-in-law"
  "husband's brother" or "wife's brother"   => "brother-in-law"
  "brother's wife" or "sister's wife"       => "sister-in-law"
  "brother's husband" or "sister's husband" => "brother-in-law"
  "son's wife" or "daughter's wife"         => "daughter-in-law"
  "son's husband" or "daughter's husband"   => "son-in-law"
  "husband's daughter" or "wife's daughter" => "stepdaughter"
  "husband's son" or "wife's son"           => "stepson"
  "father's wife" or "mother's wife"        => "stepmother"
  "father's husband" or "mother's husband"  => "stepfather"
  else                                      => phrase
}

// One thing that someone is to the person whom the walk began at.
pub data Relation { words: Text, steps: Int, marriages: Int, is_half: Bool }

// The smallest is the closest.
pub fn Relation.rank(self) -> (Int, Int, Bool) { (@steps, @marriages, @is_half) }

// A walk may start with a marriage, and then goes up, across to a sibling, down and to a spouse.
data Walk {
  visited: List<Id>,
  spouse: Text? = none,
  up: Size = 0,
  down: Size = 0,
  is_half: Bool = false,
}

fn Walk.here(self) -> Id { @visited[@visited.size - 1] }
fn Walk.to(self, id: Id) -> Walk { Walk { ..self, visited: @visited + [id] } }

type Survey { family: Family, children: List<List<Id>>, found: List<List<Relation>> }

// For each person, everything that they are to `from`, with the closest first.
pub fn relatives_of(family: Family, from: Id) -> List<List<Relation>> {
  var children = List.filled(family.size(), List<Id>())
  for id in 0..family.size() {
    for parent in parents_of(family, id) { children[parent].push(id) }
  }

  var survey = Survey { family, children, found: List.filled(family.size(), List<Relation>()) }
  survey.go_up(Walk { visited: [from] })
  for child in children[from] { survey.go_down(Walk { visited: [from, child], down: 1 }) }

  for spouse in family.spouses[from] {
    walk = Walk { visited: [from, spouse], spouse: spouse_word(family, from, spouse) }
    survey.go_up(walk)
    for child in children[spouse] {
      // Nobody's own child is their stepchild.
      if not children[from].has(child) { survey.go_down(Walk { ..walk.to(child), down: 1 }) }
    }
  }

  survey.found.map(relations => relations.sorted_by(relation => relation.rank()))
}

fn Survey.go_up(edit self, walk: Walk) {
  @note(walk)
  parents = parents_of(@family, walk.here())
  for parent in parents { @go_up(Walk { ..walk.to(parent), up: walk.up + 1 }) }

  for sibling in Set.of(parents.flat_map(parent => @children[parent])) {
    if walk.visited.has(sibling) { continue }
    shared = parents_of(@family, sibling).count(parent => parents.has(parent))
    @go_down(Walk { ..walk.to(sibling), up: walk.up + 1, down: 1, is_half: shared == 1 })
  }
}

fn Survey.go_down(edit self, walk: Walk) {
  @note(walk)
  for child in copy @children[walk.here()] {
    if not walk.visited.has(child) { @go_down(Walk { ..walk.to(child), down: walk.down + 1 }) }
  }
}

// Notes the person whom the walk has reached, and their spouses.
fn Survey.note(edit self, walk: Walk) {
  here = walk.here()
  var parts = List<Text>()
  if walk.spouse is some(word) { parts.push(word) }
  marriages = parts.size
  if walk.up + walk.down > 0 {
    blood = charted(walk.up, walk.down, @family.people[here].sex)
    parts.push(if walk.is_half { "half-{blood}" } else { blood })
  }

  @found[here].push(relation(walk, parts, marriages))
  for spouse in @family.spouses[here] {
    // Nobody's own parent is their stepparent.
    is_parent =
      walk.up > 0 and walk.down == 0 and @children[spouse].has(walk.visited[walk.visited.size - 2])
    if is_parent or walk.visited.has(spouse) { continue }

    // The spouses of the very first person begin walks of their own.
    if walk.visited.size == 1 { continue }
    @found[spouse].push(relation(walk, parts + [spouse_word(@family, here, spouse)], marriages + 1))
  }
}

fn relation(walk: Walk, parts: [Text], marriages: Int) -> Relation {
  Relation {
    words: if parts.is_empty() { "self" } else { in_everyday_words(parts.join("'s ")) },
    steps: walk.up + walk.down + marriages,
    marriages,
    is_half: walk.is_half,
  }
}

fn parents_of(family: Family, id: Id) -> List<Id> {
  parents = family.people[id].parents else return []
  [parents.mother, parents.father]
}

fn spouse_word(family: Family, of: Id, spouse: Id) -> Text {
  word = if family.people[spouse].sex == :female { "wife" } else { "husband" }
  has_ended = family.spouses[of].last() != spouse or family.spouses[spouse].last() != of
  if has_ended { "former {word}" } else { word }
}

// The words that may be given as the closest. There's more than one only if they're equally close.
pub fn closest_words(relations: [Relation]) -> List<Text> {
  relations.filter(it => it.rank() == relations[0].rank()).map(it => it.words)
}
