// Puts a tie into English, as in "second cousin once removed" or "aunt's husband".
import ./family { Family, Id, Sex }
import ./kinship { Tie, is_tie }

// What the person at the end of a tie is to the one at its start.
pub fn term(family: Family, tie: Tie) -> Text {
  (start, end) = (tie.up[0], tie.down[0])
  if start == end { return through_one_person(family, tie) }
  if in_law(family, tie) is some(word) { return word }

  var words = List<Text>()
  if start != tie.from { words.push(spouse_term(family, tie.from, start)) }
  words.push(
    blood_term(tie.up.size - 1, tie.down.size - 1, tie.is_half(family), family.people[end].sex)
  )
  if end != tie.to { words.push(spouse_term(family, end, tie.to)) }
  words.join("'s ")
}

// It makes no difference which of a couple a tie goes through.
pub proof fn one_relationship_has_one_term(family: Family, one: Tie, other: Tie) {
  require is_tie(family, one.from, one.to, one) and is_tie(family, one.from, one.to, other)
  require one.is_same_relationship(other)
  claim term(family, one) == term(family, other)
}

// The two lines begin with the same person, so there's nothing but marriage in this tie.
fn through_one_person(family: Family, tie: Tie) -> Text {
  middle = tie.up[0]
  match tie.marriages() {
    0 => "self"
    1 => spouse_term(family, tie.from, tie.to)
    else => "{spouse_term(family, tie.from, middle)}'s {spouse_term(family, middle, tie.to)}"
  }
}

pub fn spouse_term(family: Family, of: Id, spouse: Id) -> Text {
  word = by_sex(family.people[spouse].sex, "wife", "husband")
  if family.are_still_married(of, spouse) { word } else { "former {word}" }
}

// English has words of its own for the nearest relatives by a marriage that hasn't ended.
fn in_law(family: Family, tie: Tie) -> Text? {
  is_my_marriage = tie.up[0] != tie.from
  (one, other) = if is_my_marriage { (tie.from, tie.up[0]) } else { (tie.to, tie.down[0]) }
  if tie.marriages() != 1 or tie.is_half(family) or not family.are_still_married(one, other) {
    return none
  }

  (up, down) = (tie.up.size - 1, tie.down.size - 1)
  word = blood_term(up, down, false, family.people[tie.to].sex)
  match (is_my_marriage, up, down) {
    (_, 1, 1) | (true, 1, 0) | (false, 0, 1) => "{word}-in-law"
    (true, 0, 1) | (false, 1, 0) => "step{word}"
    else => none
  }
}

// Names the relative who is reached by going `up` generations to an ancestor, and then `down`.
pub fn blood_term(up: Int, down: Int, is_half: Bool, sex: Sex) -> Text {
  half = if is_half { "half-" } else { "" }
  match (up, down) {
    (0, 0) => "self"
    (_, 0) => in_direct_line(up, by_sex(sex, "mother", "father"))
    (0, _) => in_direct_line(down, by_sex(sex, "daughter", "son"))
    (1, 1) => "{half}{by_sex(sex, "sister", "brother")}"
    (_, 1) => "{half}{greats(up - 2)}{by_sex(sex, "aunt", "uncle")}"
    (1, _) => "{half}{greats(down - 2)}{by_sex(sex, "niece", "nephew")}"
    else => "{half}{ordinal(min(up, down) - 1)} cousin{removal((up - down).abs())}"
  }
}

fn in_direct_line(generations: Int, word: Str) -> Text {
  if generations == 1 { word } else { "{greats(generations - 2)}grand{word}" }
}

fn greats(count: Int) -> Text { "great-".repeat(count) }

fn removal(generations: Int) -> Text {
  match generations {
    0 => ""
    1 => " once removed"
    2 => " twice removed"
    else => " {small_number(generations)} times removed"
  }
}

const ordinals: List<Text> = [
  "first", "second", "third", "fourth", "fifth", "sixth", "seventh", "eighth",
]

const numbers: List<Text> = ["no", "one", "two", "three", "four", "five", "six", "seven"]

// Eight generations need no larger numbers than these two have.
pub fn ordinal(number: Int) -> Text { ordinals[number - 1] }
fn small_number(number: Int) -> Text { numbers[number] }

pub fn by_sex(sex: Sex, female: Str, male: Str) -> Text {
  if sex == :female { female } else { male }
}

pub fn her_or_his(sex: Sex) -> Text { by_sex(sex, "her", "his") }
