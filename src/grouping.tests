import ./samples { rows }

// Groups the tracks just as they're read, to try grouping by itself. Names each release by the
// stems of its files, as in "a1 a2 / b1".
pub fn grouped(lines: [Text]) -> Text {
  releases(samples.tracks(lines))
    .map(release => release.in_order().map(track => files.stem_of(track.path)).sorted().join(" "))
    .sorted()
    .join(" / ")
}

test "an album is gathered from several folders" {
  expect grouped([
    "x/a1.mp3|The Larks|Tides|1/3",
    "y/a2.flac|Larks, The|tides!|2|year=1999",
    "a3.mp3|The Lraks|Tides|3/3|year=1999",
  ]) == "a1 a2 a3"
}

test "tracks with no artist are gathered by their album" {
  expect grouped(["x/a1.mp3||Tides|1", "y/a2.mp3|Unknown Artist|Tides|2"]) == "a1 a2"
}

test "the discs of a set are joined, and may have different totals" {
  expect grouped(
    rows("x/a#.mp3|Ada|Tides CD1|#/2|disc=1/1", [1, 2])
      + rows("y/b#.mp3|Ada|Tides (Disc 2)|#/3|disc=1/1", [1, 2, 3])
  ) == "a1 a2 b1 b2 b3"
}

test "a second copy of an album is a release of its own" {
  other = each("y/b#.mp3", "x/b#.flac", "x/b#.mp3")
  expect grouped(rows("x/a#.mp3|Ada|Tides|#", [1, 2]) + rows("{other}|Ada|Tides|#", [1, 2]))
    == "a1 a2 / b1 b2"
}

test "a spare copy of a track doesn't displace the original" {
  expect grouped(["x/a (1).mp3|Ada|Tides|1", "x/a.mp3|Ada|Tides|1", "x/b.mp3|Ada|Tides|2"])
    == "a (1) / a b"
}

test "a copy with no numbers isn't added to the numbered one" {
  expect grouped(
    rows("x/a#.mp3|Ada|Tides|#|title=Song #", [1, 2])
      + rows("y/b#.mp3|Ada|Tides||title=Song #", [1, 2])
  ) == "a1 a2 / b1 b2"
}

test "an edition doesn't fill the gaps of another" {
  other = each("Tides (Deluxe)|#/4|year=1999", "Tides|#/6|year=1999", "Tides|#/4|year=2009")
  folder = each("", "y/")
  expect grouped(
    rows("a#.mp3|Ada|Tides|#/4|year=1999", [1, 2]) + rows("{folder}b#.mp3|Ada|{other}", [3, 4])
  ) == "a1 a2 / b3 b4"
}

test "bonus tracks from elsewhere aren't added to a whole album" {
  expect grouped(rows("x/a#.mp3|Ada|Tides|#/2", [1, 2]) + ["y/b3.mp3|Ada|Tides|3"]) == "a1 a2 / b3"
}

test "each disc goes with the copy that it looks like" {
  (first, second) = each(
    (".mp3|Ada|Tides|1", ".flac|Ada|Tides|1"),
    (".mp3|Ada|Tides|1|year=1999", ".mp3|Ada|Tides|1|year=2009"),
  )
  folder = each("", "x/")
  expect grouped([
    "{folder}a{first}|disc=1",
    "{folder}b{second}|disc=2",
    "{folder}c{first}|disc=2",
    "{folder}d{second}|disc=1",
  ]) == "a c / b d"
}

test "one track's wrong year or total doesn't split it from its neighbors" {
  odd = each("3/4|year=2000", "3/5|year=1999")
  folder = each("", "x/")
  expect grouped(
    rows("{folder}a#.mp3|Ada|Tides|#/4|year=1999", [1, 2, 4]) + ["{folder}a3.mp3|Ada|Tides|{odd}"]
  ) == "a1 a2 a3 a4"
}

test "a folder is an album's own, where years don't matter, only if over two thirds has its title" {
  album =
    rows("x/a#.mp3|Ada|Tides|#|year=1999", [1, 2]) + rows("x/b#.mp3|Ada|Tides|#|year=2009", [3, 4])
  expect grouped(album + rows("x/c#.mp3|Cy|Arcs|#", [1])) == "a1 a2 b3 b4 / c1"
  expect grouped(album + rows("x/c#.mp3|Cy|Arcs|#", [1, 2])) == "a1 a2 / b3 b4 / c1 c2"
}

test "a stray track goes to the edition that it agrees with, and not to the nearest" {
  expect grouped(
    rows("a#.mp3|Ada|Tides|#/3|year=1999", [1, 2])
      + rows("x/b#.mp3|Ada|Tides|#/3|year=2009", [1, 2])
      + ["b3.mp3|Ada|Tides|3/3|year=2009"]
  ) == "a1 a2 / b1 b2 b3"
}

test "an album artist holds an album together" {
  expect grouped([
    "x/a1.mp3|Bo|Tides|1|by=Ada", "y/a2.mp3|Cy|Tides|2|by=Ada", "z/a3.mp3|Ada|Tides|3",
  ]) == "a1 a2 a3"
}

test "whole albums with the same title stay apart, even in one folder" {
  folder = each("", "x/")
  title = each("Greatest Hits", "Tides")
  tags = each("", "|compilation=1")
  lines = ["a", "b", "c"].flat_map(
    artist => rows("{folder}{artist}#.mp3|{artist}|{title}|#{tags}", [1, 2])
  )
  expect grouped(lines) == "a1 a2 / b1 b2 / c1 c2"
}

test "parts of two unrelated albums stay apart, though their numbers would fit" {
  (folder, title) = each(("", "Tides"), ("", "Greatest Hits"), ("x/", "Greatest Hits"))
  expect grouped(
    rows("{folder}a#.mp3|Ada|{title}|#", [1, 2]) + rows("{folder}b#.mp3|Bo|{title}|#", [3, 4])
  ) == "a1 a2 / b3 b4"
}

test "a collection may give each song's own year" {
  expect grouped(rows("a#.mp3|Ada|Greatest Hits|#/3|year=199#", [1, 2, 3])) == "a1 a2 a3"
}

test "against a track with no position, titles decide" {
  record: List<Text> = ["a1.mp3|Ada|Tides|A1|title=Ebb", "a2.mp3|Ada|Tides|A2|title=Flow"]
  number = each("", "7")
  expect grouped(record + ["b.mp3|Ada|Tides|{number}|title=Ebb"]) == "a1 a2 / b"
  expect grouped(record + ["b.mp3|Ada|Tides|{number}|title=Calm"]) == "a1 a2 b"
}
