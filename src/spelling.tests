test "case, accents, punctuation and articles don't change a key" {
  (a, b) = each(
    ("The Beatles", "Beatles, The"),
    ("the beatles", "BEATLES"),
    ("Björk", "Bjork"),
    ("AC/DC", "ACDC"),
    ("Sgt. Pepper’s", "Sgt Peppers"),
    ("Rock 'n' Roll", "Rock & Roll"),
    ("Hits, Volume 2", "Hits Vol.2"),
  )
  expect Name(a).key == Name(b).key
}

test "a typo is recognized" {
  (a, b) = each(
    ("Radiohead", "Radiohaed"),
    ("Rumours", "Rumors"),
    ("Abbey Road", "Abbey Roaf"),
    ("Dark Side of the Moon", "Drak Side of the Mon"),
    ("Аквариум", "Акварюум"),
  )
  expect Name(a).is_like(Name(b)) and Name(b).is_like(Name(a))
}

test "parts of a series, short names and symbols aren't typos" {
  (a, b) = each(
    ("Greatest Hits II", "Greatest Hits III"),
    ("Greatest Hits", "Greatest Hits 2"),
    ("Now That's Music 41", "Now That's Music 42"),
    ("The Collection, Part Five", "The Collection, Part Nine"),
    ("Sessions A", "Sessions B"),
    ("Blue", "Blur"),
    ("Hours", "Yours"),
    ("Reload", "Reloaded"),
    ("+", "÷"),
    ("交響曲全集第一巻", "交響曲全集第二巻"),
  )
  expect not Name(a).is_like(Name(b))
}

test "the commonest spelling corrects the others, and a chain isn't followed" {
  names = ["Stomes", "Stones", "Stones", "Stomer"].map(text => Name(text))
  corrected = corrections(names)
  expect names.map(name => corrected[name.key].text) == ["Stones", "Stones", "Stones", "Stomer"]
}

type Letter = a | b | c

// Every text that one typo can make of this one.
fn one_typo_from(text: Str) -> List<Text> {
  var made: List<Text> = [text]
  for at in 0..=text.size {
    (before, after) = (text[..at], text[at..])
    for letter in Letter.all {
      made.push("{before}{letter.name}{after}")
      if after.size > 0 { made.push("{before}{letter.name}{after[1..]}") }
    }

    if after.size > 0 { made.push("{before}{after[1..]}") }
    if after.size > 1 { made.push("{before}{after[1..2]}{after[..1]}{after[2..]}") }
  }

  made
}

test "one typo is found exactly where trying every typo finds it" (
  a: List<Letter>,
  b: List<Letter>,
) {
  (first, second) = (a.map(l => l.name).join(""), b.map(l => l.name).join(""))
  nearby = one_typo_from(first)
  expect are_within(first, second, 1) == nearby.has(second)
  expect nearby.all(text => are_within(first, text, 1))
}
