fn numbers(row: Row) -> (Int, Int?, Int?, Int?) {
  track = Track.read(row)
  (track.disc, track.disc_total, track.number, track.track_total)
}

test "numbers and totals are read in their usual forms" {
  expect numbers(Row { path: "a.mp3", track: "03/12", disc: "2 of 3" }) == (2, 3, 3, 12)
  expect numbers(Row { path: "a.mp3", track: "3", track_total: "12", disc_total: "2" })
    == (1, 2, 3, 12)
  unknown = each("", "0/0", "-3", "A1", "99999999999999999999")
  expect numbers(Row { path: "a.mp3", track: unknown, disc: unknown }) == (1, none, none, none)
}

test "a total below the number is dropped" {
  expect numbers(Row { path: "a.mp3", track: "13/12", disc: "2/1" }) == (2, none, 13, none)
}

test "a disc in the album's title outranks the disc tag" {
  expect numbers(Row { path: "a.mp3", album: "X CD2", disc: "1/1" }) == (2, none, none, none)
  expect numbers(Row { path: "a.mp3", album: "X CD1", disc: "1/1" }) == (1, none, none, none)
}

test "the file's name fills in what the tags leave out" {
  track = Track.read(Row { path: "x/2-03 - Low Tide.mp3" })
  expect (track.disc, track.number, track.title.text) == (2, 3, "Low Tide")
  expect Track.read(Row { path: "07 Low Tide.mp3", track: "4" }).number == 4
  expect Track.read(Row { path: "03-50 Ways.mp3", track: "3" }).disc == 1
  expect Track.read(Row { path: "203-low_tide.mp3", track: "3" }).disc == 2
}

test "a number in a title or an artist isn't a track number" {
  row = each(
    Row { path: "99 Luftballons.mp3", title: "99 Luftballons" },
    Row { path: "50 Cent - Heat.mp3", artist: "50 Cent" },
    Row { path: "1979.mp3" },
    Row { path: "2nd Song.mp3" },
  )
  expect Track.read(row).number is none
}

test "the year is found in a date" {
  expect read_year(each("1999", "1999-05-01", "01.05.1999", "19990501")) == 1999
  expect read_year(each("", "0000", "99")) is none
}

test "an edition that's in both the title and its own column is named once" {
  expect Track.read(Row { path: "a", album: "X (Deluxe Edition)", edition: "Deluxe" }).edition.label
    == "Deluxe Edition"
  expect Track.read(Row { path: "a", album: "X", edition: "Japan" }).edition.label == "Japan"
}

test "any row can be read" (row: Row) { _ = Track.read(row) }

test "one letter and a number from 1 up is a position, whatever number the name has" {
  track = Track.read(Row { path: "03 Ebb.mp3", track: each("b2", "B02/9", "B2 of 9") })
  expect (track.position?.text(), track.number, track.title.text) == ("B2", none, "Ebb")
  tag = each("A", "A0", "AA1", "A1b", "A-1", "A+1", "A 1", "1A", "é1")
  expect Track.read(Row { path: "A1 Ebb.mp3", track: tag }).position is none
}

test "a record's track gets its disc from its name, as the shelf has it or once had it" {
  track = Track.read(Row { path: each("2-C1 Ebb.mp3", "2-00 Ebb.mp3"), track: "C1", disc: "1/1" })
  expect (track.disc, track.title.text) == (2, "Ebb")
}

test "a disc tag takes only the words for a bonus disc out of a title or an edition" {
  (album, edition, title, label) = each(
    ("Tides", "Bonus Disc", "Tides", ""),
    ("Tides", "Japan, Bonus CD", "Tides", "Japan"),
    ("Tides (Live) (Bonus Disc, 2009 Remaster)", "", "Tides (Live)", "2009 Remaster"),
    ("Tides (Bonus CD 25th Anniversary)", "", "Tides", "25th Anniversary"),
    ("Tides (Bonus Tracks)", "", "Tides", "Bonus Tracks"),
    ("Tides (Bonus Disco Mixes)", "", "Tides", "Bonus Disco Mixes"),
    ("Bonus Disc", "", "Bonus Disc", ""),
  )
  track = Track.read(Row { path: "a", album, edition, disc: "3" })
  expect (track.album.text, track.edition.label, track.disc) == (title, label, 3)
}
