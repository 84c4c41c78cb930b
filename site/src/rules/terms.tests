import ./kinship { closest }
import ./relatives { charted }
import ./sample { named, sample_family }

// What `to` is to `from`.
fn calls(from: Str, to: Str) -> Text {
  family = sample_family()
  term(family, closest(family, named(family, from), named(family, to)) else panic("no tie"))
}

test "the direct line" {
  expect calls("Kit", "Ivy") == "mother" and calls("Ivy", "Kit") == "son"
  expect calls("Kit", "Otto") == "grandfather" and calls("Otto", "Nell") == "granddaughter"
  expect calls("Eve", "Ada") == "great-grandmother"
  expect calls("Ada", "Pip") == "great-great-grandson"
}

test "sisters, aunts and cousins" {
  expect calls("Kit", "Nell") == "sister" and calls("Nell", "Kit") == "brother"
  expect calls("Kit", "Ben") == "uncle" and calls("Ben", "Nell") == "niece"
  expect calls("Zoe", "Ivy") == "great-aunt" and calls("Ivy", "Zoe") == "great-niece"
  expect calls("Kit", "Tess") == "first cousin" and calls("Eve", "Zoe") == "sister-in-law"
  expect calls("Nell", "Zoe") == "first cousin once removed"
  expect calls("Zoe", "Nell") == "first cousin once removed"
}

test "a second marriage makes half relatives and step ones" {
  expect calls("Ivy", "Hal") == "half-brother" and calls("Kit", "Hal") == "half-uncle"
  expect calls("Wren", "Pip") == "half-first cousin twice removed"
  expect calls("Ivy", "May") == "stepmother" and calls("May", "Ben") == "stepson"
  expect calls("Otto", "May") == "wife" and calls("Otto", "Ada") == "former wife"
  expect calls("Hal", "Ada") == "father's former wife"
  expect calls("Ada", "Hal") == "former husband's son"
  expect calls("May", "Ada") == "husband's former wife"
}

test "relatives by marriage" {
  expect calls("Sam", "Ada") == "mother-in-law" and calls("Ada", "Sam") == "son-in-law"
  expect calls("Sam", "Ben") == "brother-in-law" and calls("Ivy", "Rosa") == "sister-in-law"
  expect calls("Kit", "Rosa") == "uncle's wife" and calls("Rosa", "Kit") == "husband's nephew"
  expect calls("Sam", "Hal") == "wife's half-brother"
  expect calls("Lou", "Abe") == "husband's first cousin's husband"
}

test "the closest of several relationships is the one that's named" {
  expect calls("Eve", "Max") == "husband"  // He's her second cousin too.
  expect calls("Eve", "Ben") == "husband's grandfather"  // Her great-uncle is a step further.
  expect calls("Pip", "Nell") == "great-aunt"  // She's his first cousin twice removed too.
  expect calls("Pip", "Zoe") == "aunt"  // She's his second cousin once removed too.
}

expect blood_term(3, 3, false, :male) == "second cousin"
expect blood_term(3, 4, false, :female) == "second cousin once removed"
expect blood_term(7, 7, false, :male) == "sixth cousin"
expect blood_term(7, 2, false, :male) == "first cousin five times removed"
expect blood_term(4, 1, true, :female) == "half-great-great-aunt"
expect blood_term(7, 0, false, :male) == "great-great-great-great-great-grandfather"

test "every blood relative in eight generations has the name that's on the chart" {
  for sex in Sex.all {
    for up in 0..8 {
      for down in 0..8 {
        word = charted(up, down, sex)
        expect blood_term(up, down, false, sex) == word
        if up > 0 and down > 0 { expect blood_term(up, down, true, sex) == "half-{word}" }
      }
    }
  }
}
