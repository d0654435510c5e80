import ./grouping { grouped }
import ./samples { Few, memberships, plan_of, rows }

test "a guest in the credit doesn't split an album" {
  credit = each("Ada feat. Bo", "Ada & Bo", "Bo & Ada", "Bo feat. Ada", "Ada; Bo", "Ada with Bo")
  expect grouped(["x/a1.mp3|Ada|Tides|1", "y/a2.mp3|{credit}|Tides|2"]) == "a1 a2"
}

test "a guest doesn't split an album by being written in an unusual way" {
  (artist, album) = each(
    ("Ada ft.Bo", "Tides"),
    ("Ada feat. X Ambassadors", "Tides"),
    ("Ada (duet with Bo)", "Tides"),
    ("Ada", "Tides (feat. Bo)"),
  )
  expect grouped(["a1.mp3|Ada|Tides|1", "a2.mp3|{artist}|{album}|2"]) == "a1 a2"
}

test "any word, case, spacing and brackets that introduce a guest leave the album whole" {
  word = each("feat.", "ft.", "feat:", "featuring ", "w/")
  cased = each(word, word.upper_ascii())
  named = "{cased}{each("", " ")}{each("Bo", "X Ambassadors")}"
  bracketed = each(" ({named})", "[{named}]")
  (artist, album) =
    each(("Ada {named}", "Tides"), ("Ada{bracketed}", "Tides"), ("Ada", "Tides{bracketed}"))
  expect grouped(["a1.mp3|Ada|Tides|1", "a2.mp3|{artist}|{album}|2"]) == "a1 a2"
}

test "any sign that joins two artists leaves the album whole, with or without spaces" {
  sign = each("&", "+", ",", ";", "/", `\\`)
  space = each("", " ")
  expect grouped(["a1.mp3|Ada|Tides|1", "a2.mp3|Ada{space}{sign}{space}Bo|Tides|2"]) == "a1 a2"
}

test "a duet doesn't tie two artists' albums together, and nor does a guest of both" {
  expect grouped(
    rows("a#.mp3|Ada|Greatest Hits|#", [1, 2])
      + ["a3.mp3|Ada & Bo|Greatest Hits|3"]
      + rows("b#.mp3|Bo|Greatest Hits|#", [4, 5])
  ) == "a1 a2 a3 / b4 b5"
  expect grouped(["a1.mp3|Ada feat. Cy|Tides|1", "b2.mp3|Bo feat. Cy|Tides|2"]) == "a1 / b2"
}

test "a track that's credited to the guest alone fills its gap in the album" {
  (album, guest) = each(("x/", "x/"), ("", ""), ("Ada/Tides/", "Bo/Tides/"))
  (own, spot) = each(([1, 2, 4], 3), ([1, 2, 3], 4))
  total = each("", "/4")
  expect grouped(
    rows("{album}a#.mp3|Ada|Tides|#{total}", own) + rows("{guest}a#.mp3|Bo|Tides|#{total}", [spot])
  ) == "a1 a2 a3 a4"
}

test "in the album's own folder, a guest's track may name its own album artist, year and total" {
  title = each("Night Ferry", "Greatest Hits")
  spot = each("4/10|year=1990", "4|year=1990", "4/12|year=1990", "4/12")
  expect grouped(
    rows("x/a#.mp3|Ada|{title}|#/10|by=Ada|year=1999", [1, 2, 3, 5, 6, 7, 8, 9, 10])
      + ["x/a4.mp3|Bo|{title}|{spot}|by=Bo"]
  ) == "a1 a10 a2 a3 a4 a5 a6 a7 a8 a9"
}

test "a guest may have two tracks of five" {
  (title, total) = each(("Tides", ""), ("Tides", "/5"), ("Greatest Hits", "/5"))
  expect grouped(
    rows("x/a#.mp3|Ada|{title}|#{total}|by=Ada|year=1999", [1, 3, 5])
      + rows("x/a#.mp3|Bo|{title}|#{total}|by=Bo|year=1990", [2, 4])
  ) == "a1 a2 a3 a4 a5"
}

test "past the album's total, a track in its folder needs its year" {
  album = rows("x/a#.mp3|Ada|Tides|#/3|year=1999", [1, 2, 3])
  expect grouped(album + ["x/b4.mp3|Bo|Tides|4/4|year=1999"]) == "a1 a2 a3 b4"
  expect grouped(album + ["x/b4.mp3|Bo|Tides|4/9{each("", "|year=1990")}"]) == "a1 a2 a3 / b4"
}

test "large parts of two albums stay apart in one folder, if a common title is all that they share" {
  (ours, theirs) = each(("", ""), ("/9", "/12"))
  expect grouped(
    rows("x/a#.mp3|Ada|Greatest Hits|#{ours}", [1, 3, 5])
      + rows("x/b#.mp3|Bo|Greatest Hits|#{theirs}", [2, 4])
  ) == "a1 a3 a5 / b2 b4"
}

test "two artists may share a record in its own folder" {
  expect grouped(rows("x/a#.mp3|Ada|Tides|#", [1, 2]) + rows("x/a#.mp3|Bo|Tides|#", [3, 4]))
    == "a1 a2 a3 a4"
}

test "a stray from an unrelated album isn't taken for a guest" {
  (title, stray) = each(
    ("Greatest Hits", "3"),
    ("Tides", "3/9"),
    ("Tides", "3/4|year=2009"),
    ("Tides", "3|by=Bo"),
    ("Tides", "9"),
    ("Tides", ""),
  )
  expect grouped(
    rows("x/a#.mp3|Ada|{title}|#/4|year=1999", [1, 2, 4]) + ["y/b.mp3|Bo|{title}|{stray}"]
  ) == "a1 a2 a4 / b"
}

test "a guest from elsewhere fills a gap on a record" {
  total = each("", "/4")
  record = rows("x/a#.mp3|Ada|Tides|A#{total}", [1, 3]) + ["x/a4.mp3|Ada|Tides|B1{total}"]
  expect grouped(record + ["y/b.mp3|Bo|Tides|A2"]) == "a1 a3 a4 b"
  expect grouped(record + ["y/b.mp3|Bo|Tides|B5"]) == "a1 a3 a4 / b"
}

test "several guests on a scattered album aren't a compilation of their own" {
  (own, spots, tags) =
    each(([1, 2, 3, 4, 5], [6, 7, 8], "/8|year=1999"), ([4, 5, 6, 7, 8], [1, 2, 3], ""))
  folder = each("", "Guest #/Tides/")
  expect grouped(
    rows("a#.mp3|Ada|Tides|#{tags}", own) + rows("{folder}a#.mp3|Guest #|Tides|#{tags}", spots)
  ) == "a1 a2 a3 a4 a5 a6 a7 a8"
}

test "a guest with the album's year and total may have much of it, or a whole disc" {
  expect grouped(
    rows("x/a#.mp3|Ada|Tides|#/5|year=1999", [1, 2, 3])
      + rows("y/a#.mp3|Bo|Tides|#/5|year=1999", [4, 5])
  ) == "a1 a2 a3 a4 a5"
  expect grouped(
    rows("a#.mp3|Ada|Tides|#/2|year=1999|disc=1/2", [1, 2])
      + ["b.mp3|Bo|Tides|1/1|year=1999|disc=2/2"]
  ) == "a1 a2 b"
}

test "a compilation with a tag or a folder of its own isn't taken for an album's guests" {
  (folder, tag) = each(("y/", ""), ("", "|compilation=1"))
  expect grouped(
    rows("x/a#.mp3|Ada|Tides|#", [4, 5, 6, 7])
      + rows("{folder}b#.mp3|Artist #|Tides|#{tag}", [1, 2, 3])
  ) == "a4 a5 a6 a7 / b1 b2 b3"
}

test "a guest with an album's year and total isn't drawn into a compilation of that title" {
  expect grouped(
    rows("a#.mp3|Ada|Tides|#/4|year=1999", [1, 2, 4])
      + ["a3.mp3|Bo|Tides|3/4|year=1999"]
      + rows("y/b#.mp3|Artist #|Tides|#", [1, 2, 4])
  ) == "a1 a2 a3 a4 / b1 b2 b4"
}

test "a guest goes to the album that it was tagged with, whatever namesake has room for it" {
  rival = each("Cy", "Artist #")
  tags = each("", "/6", "|year=1999", "/6|year=1990", "|by=Various Artists")
  (album, guest) = each(("", ""), ("Ada/Tides/", "Bo/Tides/"))
  folder = each("", "y/")
  expect grouped(
    rows("{album}a#.mp3|Ada|Tides|#/6|year=1999", [1, 2, 4])
      + ["{guest}a3.mp3|Bo|Tides|3/6|year=1999"]
      + rows("{folder}b#.mp3|{rival}|Tides|#{tags}", [1, 2, 4, 5, 6])
  ) == "a1 a2 a3 a4 / b1 b2 b4 b5 b6"
}

// How a tag on a guest's own track compares with the album's.
type Tagging = same | other | absent
type Guest = bo | cy | di

type Billing =
  | plain
  | featuring(Guest)
  | duet(Guest)
  | alone(guest: Guest, album_artist: Tagging, year: Tagging, total: Tagging)

type Billings = List<Billing> where it.size <= 8

fn Tagging.choose(self, same: Str, other: Str) -> Text {
  match self {
    :same => same
    :other => other
    :absent => ""
  }
}

fn Billing.guest(self) -> Guest? {
  match self {
    :plain => none
    :featuring(guest) | :duet(guest) | :alone(guest, _, _, _) => guest
  }
}

// Returns the row of a track on Ada's album of 1999, from its artist on.
fn Billing.tags(self, title: Str, number: Int, total: Int, album_artist: Str) -> Text {
  artist = match self {
    :plain => "Ada"
    :featuring(guest) => "Ada feat. {guest.name}"
    :duet(guest) => "{guest.name} & Ada"
    :alone(guest, by, year, of) => {
      count = of.choose("/{total}", "/{total + 5}")
      owner = by.choose("Ada", guest.name)
      return "{guest.name}|{title}|{number}{count}|by={owner}|year={year.choose("1999", "1990")}"
    }
  }

  "{artist}|{title}|{number}/{total}|by={album_artist}|year=1999"
}

test "no guest splits an album in its own folder, or draws in the guest's album of that title" (
  drawn: Billings,
  is_common_title: Bool,
  has_album_artist: Bool,
  has_two_copies: Bool,
) {
  // Ada is alone on enough further tracks that guests have at most a third of the album.
  guest_spots = drawn.count(billing => billing is :alone(..))
  billings = drawn + List.filled(max(guest_spots * 3 - drawn.size, 0) + 1, Billing.plain)
  title = if is_common_title { "Greatest Hits" } else { "Night Ferry" }
  album_artist = if has_album_artist { "Ada" } else { "" }
  formats: List<Text> = if has_two_copies { ["flac", "mp3"] } else { ["mp3"] }

  var lines = rows("y/#.mp3|Bo|{title}|#/3|by=Bo|year=1990", [1, 2, 3])
  var expected: List<List<Text>> = [rows("y/#.mp3", [1, 2, 3])]
  for format in formats {
    paths = List.filled_by(billings.size, at => "x/{at + 1}.{format}")
    for at, billing in billings {
      lines.push("{paths[at]}|{billing.tags(title, at + 1, billings.size, album_artist)}")
    }

    expected.push(paths.sorted())
  }

  // If someone else is on most of the tracks too, the tags don't say which of them is the guest.
  guests = billings.filter_map(billing => billing.guest())
  is_clearly_adas = Guest.all.all(guest => guests.count(one => one == guest) * 2 <= billings.size)

  plan = plan_of(lines)
  expect memberships(plan) == expected.sorted()
  for album in plan.albums {
    expect album.missing.is_empty()
    if album.tracks[0].from.starts_with("y/") { continue }
    expect album.label.year == 1999
    if is_clearly_adas { expect album.label.artist.text == "Ada" }
  }
}

// Whom a track is credited to, if all its other tags are the album's.
type Artist = ada | featuring(Guest) | duet(Guest) | alone(Guest)
type Artists = List<Artist> where it.size <= 10
type Scattering = loose | by_artist | by_disc

fn Artist.text(self) -> Text {
  match self {
    :ada => "Ada"
    :featuring(guest) => "Ada feat. {guest.name}"
    :duet(guest) => "{guest.name} & Ada"
    :alone(guest) => guest.name
  }
}

test "tracks with one title, year and total are one album, whoever is on them and wherever they lie" (
  drawn: Artists,
  scattering: Scattering,
  second_disc_size: Few,
) {
  credits = [Artist.ada] + drawn
  first_disc_size = max(credits.size - second_disc_size, 1)
  disc_total = if first_disc_size < credits.size { 2 } else { 1 }
  var lines = rows("y/#.mp3|Bo|Tides|#/12|year=1990", [1, 2, 12]), paths = List<Text>()
  for at, credit in credits {
    (disc, count) = if at < first_disc_size {
      (1, "{at + 1}/{first_disc_size}")
    } else {
      (2, "{at + 1 - first_disc_size}/{credits.size - first_disc_size}")
    }

    path = match scattering {
      :loose => "t{at}.mp3"
      :by_artist => "{credit.text()}/Tides/t{at}.mp3"
      :by_disc => "rip {disc}/t{at}.mp3"
    }

    paths.push(path)
    lines.push("{path}|{credit.text()}|Tides|{count}|disc={disc}/{disc_total}|year=1999")
  }

  expect memberships(plan_of(lines)) == [paths.sorted(), rows("y/#.mp3", [1, 12, 2])].sorted()
}

test "neither a typo nor a guest's own album with a similar title splits an album" (
  drawn: [(Artist, Bool); 6],
  is_by_artist: Bool,
  has_similar_album: Bool,
) {
  var lines = List<Text>(), paths = List<Text>()
  for at, (credit, is_misspelled) in drawn {
    path = if is_by_artist { "{credit.text()}/{at}/t.mp3" } else { "x/t{at}.mp3" }
    title = if is_misspelled { "Tidse" } else { "Tides" }
    paths.push(path)
    lines.push("{path}|{credit.text()}|{title}|{at + 1}/6|year=1999")
  }

  var expected: List<List<Text>> = [paths.sorted()]
  if has_similar_album {
    numbers = [1, 2, 3, 4, 5, 6, 7]
    lines.append(rows("y/#.mp3|Bo|Times|#/7|year=1990", numbers))
    expected.push(rows("y/#.mp3", numbers))
  }

  expect memberships(plan_of(lines)) == expected.sorted()
}
