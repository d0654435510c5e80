import ./samples { rows }

// Groups the tracks just as they're read, to try grouping by itself. Names each release by the
// stems of its files, as in "a1 a2 / b1".
pub fn grouped(lines: [Text]) -> Text {
  releases(samples.tracks(lines))
    .map(release => release.in_order().map(track => files.stem_of(track.path)).sorted().join(" "))
    .sorted()
    .join(" / ")
}

test "an album is gathered from several folders" {
  expect grouped([
    "x/a1.mp3|The Larks|Tides|1/3",
    "y/a2.flac|Larks, The|tides!|2|year=1999",
    "a3.mp3|The Lraks|Tides|3/3|year=1999",
  ]) == "a1 a2 a3"
}

test "tracks with no artist are gathered by their album" {
  expect grouped(["x/a1.mp3||Tides|1", "y/a2.mp3|Unknown Artist|Tides|2"]) == "a1 a2"
}

test "the discs of a set are joined, and may have different totals" {
  expect grouped(
    rows("x/a#.mp3|Ada|Tides CD1|#/2|disc=1/1", [1, 2])
      + rows("y/b#.mp3|Ada|Tides (Disc 2)|#/3|disc=1/1", [1, 2, 3])
  ) == "a1 a2 b1 b2 b3"
}

test "a second copy of an album is a release of its own" {
  other = each("y/b#.mp3", "x/b#.flac", "x/b#.mp3")
  expect grouped(rows("x/a#.mp3|Ada|Tides|#", [1, 2]) + rows("{other}|Ada|Tides|#", [1, 2]))
    == "a1 a2 / b1 b2"
}

test "a spare copy of a track doesn't displace the original" {
  expect grouped(["x/a (1).mp3|Ada|Tides|1", "x/a.mp3|Ada|Tides|1", "x/b.mp3|Ada|Tides|2"])
    == "a (1) / a b"
}

test "a copy with no numbers isn't added to the numbered one" {
  expect grouped(
    rows("x/a#.mp3|Ada|Tides|#|title=Song #", [1, 2])
      + rows("y/b#.mp3|Ada|Tides||title=Song #", [1, 2])
  ) == "a1 a2 / b1 b2"
}

test "an edition doesn't fill the gaps of another" {
  other = each("Tides (Deluxe)|#/4|year=1999", "Tides|#/6|year=1999", "Tides|#/4|year=2009")
  folder = each("", "y/")
  expect grouped(
    rows("a#.mp3|Ada|Tides|#/4|year=1999", [1, 2]) + rows("{folder}b#.mp3|Ada|{other}", [3, 4])
  ) == "a1 a2 / b3 b4"
}

test "bonus tracks from elsewhere aren't added to a whole album" {
  expect grouped(rows("x/a#.mp3|Ada|Tides|#/2", [1, 2]) + ["y/b3.mp3|Ada|Tides|3"]) == "a1 a2 / b3"
}

test "each disc goes with the copy that it looks like" {
  (first, second) = each(
    (".mp3|Ada|Tides|1", ".flac|Ada|Tides|1"),
    (".mp3|Ada|Tides|1|year=1999", ".mp3|Ada|Tides|1|year=2009"),
  )
  folder = each("", "x/")
  expect grouped([
    "{folder}a{first}|disc=1",
    "{folder}b{second}|disc=2",
    "{folder}c{first}|disc=2",
    "{folder}d{second}|disc=1",
  ]) == "a c / b d"
}

test "one track's wrong year or total doesn't split it from its neighbors" {
  odd = each("3/4|year=2000", "3/5|year=1999")
  folder = each("", "x/")
  expect grouped(
    rows("{folder}a#.mp3|Ada|Tides|#/4|year=1999", [1, 2, 4]) + ["{folder}a3.mp3|Ada|Tides|{odd}"]
  ) == "a1 a2 a3 a4"
}

test "a stray track goes to the edition that it agrees with, and not to the nearest" {
  expect grouped(
    rows("a#.mp3|Ada|Tides|#/3|year=1999", [1, 2])
      + rows("x/b#.mp3|Ada|Tides|#/3|year=2009", [1, 2])
      + ["b3.mp3|Ada|Tides|3/3|year=2009"]
  ) == "a1 a2 / b1 b2 b3"
}

test "a guest in the credit doesn't split an album" {
  credit = each("Ada feat. Bo", "Ada & Bo", "Bo & Ada", "Bo feat. Ada", "Ada; Bo", "Ada with Bo")
  expect grouped(["x/a1.mp3|Ada|Tides|1", "y/a2.mp3|{credit}|Tides|2"]) == "a1 a2"
}

test "a duet doesn't tie two artists' albums together, and nor does a guest of both" {
  expect grouped(
    rows("a#.mp3|Ada|Greatest Hits|#", [1, 2])
      + ["a3.mp3|Ada & Bo|Greatest Hits|3"]
      + rows("b#.mp3|Bo|Greatest Hits|#", [4, 5])
  ) == "a1 a2 a3 / b4 b5"
  expect grouped(["a1.mp3|Ada feat. Cy|Tides|1", "b2.mp3|Bo feat. Cy|Tides|2"]) == "a1 / b2"
}

test "a track that's credited to the guest alone fills its gap in the album" {
  (album, guest) = each(("x/", "x/"), ("", ""), ("Ada/Tides/", "Bo/Tides/"))
  (own, spot) = each(([1, 2, 4], 3), ([1, 2, 3], 4))
  total = each("", "/4")
  expect grouped(
    rows("{album}a#.mp3|Ada|Tides|#{total}", own) + rows("{guest}a#.mp3|Bo|Tides|#{total}", [spot])
  ) == "a1 a2 a3 a4"
}

test "in the album's own folder, a guest's track may name its own album artist, year and total" {
  title = each("Night Ferry", "Greatest Hits")
  spot = each("4/10|year=1990", "4|year=1990", "4/12|year=1990", "4/12")
  expect grouped(
    rows("x/a#.mp3|Ada|{title}|#/10|by=Ada|year=1999", [1, 2, 3, 5, 6, 7, 8, 9, 10])
      + ["x/a4.mp3|Bo|{title}|{spot}|by=Bo"]
  ) == "a1 a10 a2 a3 a4 a5 a6 a7 a8 a9"
}

test "a guest may have two tracks of five" {
  (title, total) = each(("Tides", ""), ("Tides", "/5"), ("Greatest Hits", "/5"))
  expect grouped(
    rows("x/a#.mp3|Ada|{title}|#{total}|by=Ada|year=1999", [1, 3, 5])
      + rows("x/a#.mp3|Bo|{title}|#{total}|by=Bo|year=1990", [2, 4])
  ) == "a1 a2 a3 a4 a5"
}

test "past the album's total, a track in its folder needs its year" {
  album = rows("x/a#.mp3|Ada|Tides|#/3|year=1999", [1, 2, 3])
  expect grouped(album + ["x/b4.mp3|Bo|Tides|4/4|year=1999"]) == "a1 a2 a3 b4"
  expect grouped(album + ["x/b4.mp3|Bo|Tides|4/9{each("", "|year=1990")}"]) == "a1 a2 a3 / b4"
}

test "large parts of two albums stay apart in one folder, if a common title is all that they share" {
  (ours, theirs) = each(("", ""), ("/9", "/12"))
  expect grouped(
    rows("x/a#.mp3|Ada|Greatest Hits|#{ours}", [1, 3, 5])
      + rows("x/b#.mp3|Bo|Greatest Hits|#{theirs}", [2, 4])
  ) == "a1 a3 a5 / b2 b4"
}

test "an album artist holds an album together" {
  expect grouped([
    "x/a1.mp3|Bo|Tides|1|by=Ada", "y/a2.mp3|Cy|Tides|2|by=Ada", "z/a3.mp3|Ada|Tides|3",
  ]) == "a1 a2 a3"
}

test "a stray from an unrelated album isn't taken for a guest" {
  (title, stray) = each(
    ("Greatest Hits", "3"),
    ("Tides", "3/9"),
    ("Tides", "3/4|year=2009"),
    ("Tides", "3|by=Bo"),
    ("Tides", "9"),
    ("Tides", ""),
  )
  expect grouped(
    rows("x/a#.mp3|Ada|{title}|#/4|year=1999", [1, 2, 4]) + ["y/b.mp3|Bo|{title}|{stray}"]
  ) == "a1 a2 a4 / b"
}

test "whole albums with the same title stay apart, even in one folder" {
  folder = each("", "x/")
  title = each("Greatest Hits", "Tides")
  tags = each("", "|compilation=1")
  lines = ["a", "b", "c"].flat_map(
    artist => rows("{folder}{artist}#.mp3|{artist}|{title}|#{tags}", [1, 2])
  )
  expect grouped(lines) == "a1 a2 / b1 b2 / c1 c2"
}

test "parts of two unrelated albums stay apart, though their numbers would fit" {
  (folder, title) = each(("", "Tides"), ("", "Greatest Hits"), ("x/", "Greatest Hits"))
  expect grouped(
    rows("{folder}a#.mp3|Ada|{title}|#", [1, 2]) + rows("{folder}b#.mp3|Bo|{title}|#", [3, 4])
  ) == "a1 a2 / b3 b4"
}

test "two artists may share a record in its own folder" {
  expect grouped(rows("x/a#.mp3|Ada|Tides|#", [1, 2]) + rows("x/a#.mp3|Bo|Tides|#", [3, 4]))
    == "a1 a2 a3 a4"
}

test "a collection may give each song's own year" {
  expect grouped(rows("a#.mp3|Ada|Greatest Hits|#/3|year=199#", [1, 2, 3])) == "a1 a2 a3"
}

test "several guests on a scattered album aren't a compilation of their own" {
  (own, spots, tags) =
    each(([1, 2, 3, 4, 5], [6, 7, 8], "/8|year=1999"), ([4, 5, 6, 7, 8], [1, 2, 3], ""))
  folder = each("", "Guest #/Tides/")
  expect grouped(
    rows("a#.mp3|Ada|Tides|#{tags}", own) + rows("{folder}a#.mp3|Guest #|Tides|#{tags}", spots)
  ) == "a1 a2 a3 a4 a5 a6 a7 a8"
}

test "a guest with the album's year and total may have much of it, or a whole disc" {
  expect grouped(
    rows("x/a#.mp3|Ada|Tides|#/5|year=1999", [1, 2, 3])
      + rows("y/a#.mp3|Bo|Tides|#/5|year=1999", [4, 5])
  ) == "a1 a2 a3 a4 a5"
  expect grouped(
    rows("a#.mp3|Ada|Tides|#/2|year=1999|disc=1/2", [1, 2])
      + ["b.mp3|Bo|Tides|1/1|year=1999|disc=2/2"]
  ) == "a1 a2 b"
}

test "a compilation with a tag or a folder of its own isn't taken for an album's guests" {
  (folder, tag) = each(("y/", ""), ("", "|compilation=1"))
  expect grouped(
    rows("x/a#.mp3|Ada|Tides|#", [4, 5, 6, 7])
      + rows("{folder}b#.mp3|Artist #|Tides|#{tag}", [1, 2, 3])
  ) == "a4 a5 a6 a7 / b1 b2 b3"
}

test "a guest doesn't split an album by being written in an unusual way" {
  (artist, album) = each(
    ("Ada ft.Bo", "Tides"),
    ("Ada feat. X Ambassadors", "Tides"),
    ("Ada (duet with Bo)", "Tides"),
    ("Ada", "Tides (feat. Bo)"),
  )
  expect grouped(["a1.mp3|Ada|Tides|1", "a2.mp3|{artist}|{album}|2"]) == "a1 a2"
}

test "any word, case, spacing and brackets that introduce a guest leave the album whole" {
  word = each("feat.", "ft.", "feat:", "featuring ", "w/")
  cased = each(word, word.upper_ascii())
  named = "{cased}{each("", " ")}{each("Bo", "X Ambassadors")}"
  bracketed = each(" ({named})", "[{named}]")
  (artist, album) =
    each(("Ada {named}", "Tides"), ("Ada{bracketed}", "Tides"), ("Ada", "Tides{bracketed}"))
  expect grouped(["a1.mp3|Ada|Tides|1", "a2.mp3|{artist}|{album}|2"]) == "a1 a2"
}

test "any sign that joins two artists leaves the album whole, with or without spaces" {
  sign = each("&", "+", ",", ";", "/", `\\`)
  space = each("", " ")
  expect grouped(["a1.mp3|Ada|Tides|1", "a2.mp3|Ada{space}{sign}{space}Bo|Tides|2"]) == "a1 a2"
}

test "a guest with an album's year and total isn't drawn into a compilation of that title" {
  expect grouped(
    rows("a#.mp3|Ada|Tides|#/4|year=1999", [1, 2, 4])
      + ["a3.mp3|Bo|Tides|3/4|year=1999"]
      + rows("y/b#.mp3|Artist #|Tides|#", [1, 2, 4])
  ) == "a1 a2 a3 a4 / b1 b2 b4"
}

test "a guest goes to the album that it was tagged with, whatever namesake has room for it" {
  rival = each("Cy", "Artist #")
  tags = each("", "/6", "|year=1999", "/6|year=1990", "|by=Various Artists")
  (album, guest) = each(("", ""), ("Ada/Tides/", "Bo/Tides/"))
  folder = each("", "y/")
  expect grouped(
    rows("{album}a#.mp3|Ada|Tides|#/6|year=1999", [1, 2, 4])
      + ["{guest}a3.mp3|Bo|Tides|3/6|year=1999"]
      + rows("{folder}b#.mp3|{rival}|Tides|#{tags}", [1, 2, 4, 5, 6])
  ) == "a1 a2 a3 a4 / b1 b2 b4 b5 b6"
}

test "against a track with no position, titles decide" {
  record: List<Text> = ["a1.mp3|Ada|Tides|A1|title=Ebb", "a2.mp3|Ada|Tides|A2|title=Flow"]
  number = each("", "7")
  expect grouped(record + ["b.mp3|Ada|Tides|{number}|title=Ebb"]) == "a1 a2 / b"
  expect grouped(record + ["b.mp3|Ada|Tides|{number}|title=Calm"]) == "a1 a2 b"
}

test "a guest from elsewhere fills a gap on a record" {
  total = each("", "/4")
  record = rows("x/a#.mp3|Ada|Tides|A#{total}", [1, 3]) + ["x/a4.mp3|Ada|Tides|B1{total}"]
  expect grouped(record + ["y/b.mp3|Bo|Tides|A2"]) == "a1 a3 a4 b"
  expect grouped(record + ["y/b.mp3|Bo|Tides|B5"]) == "a1 a3 a4 / b"
}
