// What a guest says to the player about who they are.
import ./clues
import ./errands { Dish, Errand }
import ./family { Id }
import ./kinship { Tie }
import ./notes { Note }
import ./reunion { Reunion }
import ./terms { blood_term, her_or_his, spouse_term }

const openings: List<Text> = [
  "Hello there!", "There you are!", "Look who it is!", "Well, well!", "What a day!",
]

const portrait_openings: List<Text> = [
  "Mind the varnish!",
  "Good day to you.",
  "Am I hanging straight?",
]

const child_openings: List<Text> = ["Guess what!", "Hi!", "I worked it out!"]

pub fn greeting(reunion: Reunion, guest: Id) -> Text {
  choices = match reunion.person(guest).age() {
    :portrait => portrait_openings[..]
    :child => child_openings[..]
    else => openings[..]
  }

  "{choices[guest % choices.size]} I'm your {reunion.relation(guest)}."
}

// Says who the shared ancestor is to each of them. The tie starts at the player, who is single.
pub fn explanation(reunion: Reunion, tie: Tie) -> Text {
  (up, down) = (tie.up.size - 1, tie.down.size - 1)
  ancestor = reunion.person(tie.up[up])
  yours = blood_term(up, 0, false, ancestor.sex)
  theirs = blood_term(down, 0, false, ancestor.sex)
  kin = reunion.person(tie.down[0]).name

  match (tie.down[0] == tie.to, down) {
    (true, 0) => "You're my {blood_term(0, up, false, reunion.person(tie.from).sex)}."
    (true, _) =>
      "{ancestor.name} is your {yours}, and {if up == down { "mine too" } else { "my {theirs}" }}."
    (false, 0) => "I married {kin}, your {yours}."
    (false, _) => "I married {kin}. {ancestor.name} is your {yours}, and {kin}'s {if up == down { "too" } else { theirs }}."
  }
}

// What else a guest is to the player, besides the closest. One term can come up more than once.
pub fn other_relations(reunion: Reunion, guest: Id) -> Text? {
  all = reunion.relations[guest]
  if all.size == 1 { return none }

  var phrases = List<Text>()
  for i in 1..all.size {
    phrases.push(if all[..i].has(all[i]) { "{all[i]} by another line" } else { all[i] })
  }

  "Also your {phrases.join(", and your ")}"
}

// The earliest ancestor from whom a guest's nose has come down without a break.
pub fn nose_origin(reunion: Reunion, guest: Id) -> Id {
  nose = reunion.person(guest).looks.nose
  unbroken = reunion.family.lines_from(guest)
    .filter(line => line.all(id => reunion.person(id).looks.nose == nose))
  longest = unbroken.max_by(line => line.size) else panic("a guest has their own nose")
  longest[longest.size - 1]
}

pub fn looks_in_words(reunion: Reunion, guest: Id) -> Text {
  person = reunion.person(guest)
  glasses = if person.style.has_glasses { ", with glasses" } else { "" }
  origin = reunion.person(nose_origin(reunion, guest))
  generations = person.generation - origin.generation
  heirloom = if generations == 0 {
    ""
  } else {
    ", from {her_or_his(person.sex)} {blood_term(generations, 0, false, origin.sex)} {origin.name}"
  }

  "In {person.style.outfit.name}{glasses}. Has {person.looks.hair_texture.name} {person.hair_color().name} hair "
    + "and a {person.looks.nose.words} nose{heirloom}."
}

// What a guest says when the dish isn't for them, which names the first clue that they don't fit.
pub fn refusal(reunion: Reunion, guest: Id, errand: Errand) -> Text {
  missed = errand.description.first_missed_by(guest)
  match missed {
    :relation(term) => "I'm your {reunion.relation(guest)}, and that's for your {term}."
    else => near_miss(missed)
  }
}

pub fn note_refusal(reunion: Reunion, guest: Id, note: Note) -> Text {
  missed = note.description.first_missed_by(guest)
  writer = reunion.person(note.writer)
  match missed {
    :relation(term) => "I'm {writer.name}'s {reunion.term(note.writer, guest)}, "
      + "and that's for {her_or_his(writer.sex)} {term}."
    else => near_miss(missed)
  }
}

fn near_miss(detail: clues.Clue) -> Text {
  "Close, but that's for someone who {clues.words(detail)}."
}

// A note's hint gives the way along its tie, as in "From Cole: to his wife, up 2 generations."
pub fn spelled_out(reunion: Reunion, tie: Tie) -> Text {
  start = reunion.person(tie.from)
  var parts = List<Text>()
  if tie.up[0] != tie.from {
    parts.push("to {her_or_his(start.sex)} {spouse_term(reunion.family, tie.from, tie.up[0])}")
  }

  if tie.up.size > 1 { parts.push("up {generations_along(tie.up)}") }
  if tie.down.size > 1 { parts.push("down {generations_along(tie.down)}") }
  if tie.down[0] != tie.to {
    parts.push("to a {spouse_term(reunion.family, tie.down[0], tie.to)}")
  }

  "From {start.name}: {parts.join(", ")}."
}

fn generations_along(line: [Id]) -> Text { (line.size - 1).with_noun("generation", "generations") }

pub fn note_thanks(reunion: Reunion, note: Note) -> Text {
  "A note from {reunion.person(note.writer).name}! How did you ever find me?"
}

pub table thanks(dish: Dish) -> Str {
  :bread    => "The bread, and it's still warm! Thank you!"
  :gravy    => "Gravy at last! My potatoes had given up hope."
  :tea      => "Tea! You always were my favorite."
  :flowers  => "Flowers, for me? You shouldn't have."
  :peas     => "The peas! And you've hardly dropped any."
  :lemonade => "Lemonade! You must have walked for miles."
  :pie      => "Pie! I'd know that recipe anywhere."
  :cake     => "You carried a cake all this way? That's family."
}
