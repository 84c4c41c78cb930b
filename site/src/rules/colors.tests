// Errands and notes with their colors left out. These go by the words, as the player does.
import ./clues { Description }
import ./errands { errand }
import ./notes { note }
import ./reunion { generate }
import ./speech

const color_words: List<Text> = [
  "black", "blond", "blue", "brown", "green", "orange", "purple", "red", "white", "yellow",
]

fn names_a_color(said: Str) -> Bool {
  said.replace(".", "").words().any(word => color_words.has(word))
}

fn in_words(description: Description) -> List<Text> {
  description.clues.map(clue => clues.words(clue))
}

// Returns whether leaving out the colors made a difference.
fn expect_same_but_for_colors(included: Description, left_out: Description) -> Bool {
  (usual, plain) = (in_words(included), in_words(left_out))
  expect not plain.any(said => names_a_color(said))
  expect plain.filter(said => usual.has(said)) == usual.filter(said => plain.has(said))

  // They can only part ways at the first color.
  first_color = usual.find_where(said => names_a_color(said)) else {
    expect plain == usual
    return false
  }

  expect plain[..first_color] == usual[..first_color]
  true
}

test "without colors, an errand is for the same guest, and its other details keep their order" {
  set_time_limit(2m)
  party = generate(each(1, 2, 7, 19, 22, 74))
  var changed = 0
  for number in 0..60 {
    (usual, plain) = (errand(party, number), errand(party, number, :left_out))
    expect plain.target == usual.target and plain.dish == usual.dish
    if expect_same_but_for_colors(usual.description, plain.description) { changed += 1 }
  }

  expect 0 < changed < 60
}

test "without colors, a note is for the same guest, and its other details keep their order" {
  set_time_limit(2m)
  party = generate(each(1, 7, 22))
  var changed = 0
  for number in 0..16 {
    usual = note(party, number) else panic("there's no note")
    plain = note(party, number, :left_out) else panic("there's no note")
    expect (plain.writer, plain.reader, plain.tie) == (usual.writer, usual.reader, usual.tie)
    if expect_same_but_for_colors(usual.description, plain.description) { changed += 1 }

    var left = copy usual.description.candidates()
    for i, clue in plain.description.clues {
      if i > 0 { left.retain(id => clues.fits(party, id, clue)) }
      expect plain.description.fitting[i] == left
    }

    expect left == [plain.reader]
  }

  expect 0 < changed < 16
}

test "wrong guests name colors only while those are included" {
  set_time_limit(2m)
  (party, colors) = (generate(each(1, 2)), each(clues.Colors.all))
  var of_dishes = List<Text>(), of_notes = List<Text>()
  for number in 0..8 {
    job = errand(party, number, colors)
    for guest in job.description.candidates() {
      if guest != job.target { of_dishes.push(speech.refusal(party, guest, job)) }
    }

    letter = note(party, number, colors) else panic("there's no note")
    for guest in letter.description.candidates() {
      if guest != letter.reader { of_notes.push(speech.note_refusal(party, guest, letter)) }
    }
  }

  expect of_dishes.any(said => names_a_color(said)) == (colors == :included)
  expect of_notes.any(said => names_a_color(said)) == (colors == :included)
}
