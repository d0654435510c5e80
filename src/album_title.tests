fn parts(tag: Str) -> (Text, Text, Int?) {
  title = AlbumTitle.read(tag)
  (title.name.text, title.edition.label, title.disc?.number)
}

test "a disc mark is taken out of the title" {
  mark = each(
    " CD2",
    " - cd 02",
    " (Disc 2)",
    " [Disk 2 of 3]",
    ", Disc Two",
    " (Disc II: Live)",
    " Disc 2: Live",
  )
  expect parts("The Wall{mark}") == ("The Wall", "", 2)
}

test "an edition is taken out of the title" {
  expect parts("Tides (Deluxe Edition)") == ("Tides", "Deluxe Edition", none)
  expect parts("Tides: Deluxe Edition") == ("Tides", "Deluxe Edition", none)
  expect parts("Tides - 2009 Remaster") == ("Tides", "2009 Remaster", none)
  expect parts("Tides (Live) [Mono] CD1") == ("Tides (Live)", "Mono", 1)
  expect parts("Tides (Deluxe, Disc 2)") == ("Tides", "Deluxe", 2)
  expect parts("Tides Disc 2 (Deluxe)") == ("Tides", "Deluxe", 2)
}

test "names that only look like marks are left whole" {
  tag = each(
    "Love Deluxe",
    "Disco 2",
    "ACD 2",
    "Discipline",
    "The CD 2009",
    "(What's the Story) Morning Glory?",
    "Tides (Live)",
    "(Mono) Tides",
    "Special Edition",
    "Tides - A Special Evening",
    "Tides (Bare Bones)",
  )
  expect parts(tag) == (tag, "", none)
}

test "labels that mean the same have the same key" {
  expect Edition.read("2009 Remaster").key == Edition.read("Remastered 2009").key
  expect Edition.read("Deluxe Edition").key == Edition.read("delux version").key
  expect Edition.read("2009 Remaster").key != Edition.read("2015 Remaster").key
  expect Edition.read("Mono").key != Edition.read("Stereo").key
}

test "a placeholder is no title" { expect parts(each("", "Unknown Album", "[unknown]")).0 == "" }

type Piece = word(Text) | open | close | disc | deluxe | dash | bonus

test "any title can be read" (pieces: List<Piece>) {
  texts = pieces.map(piece => match piece {
    :word(text) => text
    :open => "("
    :close => ")"
    :disc => " cd 2"
    :deluxe => " deluxe edition"
    :dash => " - "
    :bonus => " bonus cd"
  })

  _ = AlbumTitle.read(texts.join(""))
  _ = without_bonus_disc(texts.join(""))
}

test "a guest is taken out of the title, and isn't an edition" {
  expect parts("Tides (feat. Clean Bandit) [Mono]") == ("Tides", "Mono", none)
  expect parts("Tides (with Strings)").0 == "Tides (with Strings)"
}

test "the word Edition alone isn't an edition" {
  tag = each("New Edition", "Second Edition", "Tides Japanese Edition")
  expect parts(tag) == (tag, "", none)
}

test "whatever is taken from a title as its edition tells it from the ordinary one" {
  words =
    each("Edition", "Version", "The Edition", "Japanese Edition", "Deluxe Edition", "Remastered")
  title = AlbumTitle.read(each("Tides {words}", "Tides - {words}", "Tides ({words})"))
  expect (title.name.key, title.edition.key) != ("tides", "")
  expect title.edition.key.is_empty() == title.edition.label.is_empty()
}

test "words for the sound are never a disc or a total, and don't hide one" {
  sound = each(
    "V0",
    "v2",
    "V9 VBR",
    "44.1kHz",
    "44.1 kHz",
    "44,1kHz",
    "44.1",
    "48kHz",
    "88.2k",
    "96 KHz",
    "64kbps",
    "16bit",
    "24-96",
    "24-192",
    "16-44.1",
    "16/44.1kHz",
    "24/96kHz",
  )
  (open, close) = each(("[", "]"), ("(", ")"), ("- ", ""))
  (word, gap) = (each("CD", "Disc"), each(" ", " - ", ", ", "/"))
  expect split_disc("Tides {open}{word}{gap}{sound}{close}").1 is none

  (written, number) = each(("2", 2), ("II", 2), ("V", 5), ("Two", 2), ("44", 44))
  if gap != "/" or sound.starts_with("V") or sound.ends_with("Hz") {
    expect split_disc("Tides {open}{word} {written}{gap}{sound}{close}").1
      == DiscMark { number, total: none }
  }
}
