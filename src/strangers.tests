import server/scenarios
import ./inventory { Leftover }
import ./samples { ada_in_x, albums_of, plan_of, rows }
import ./scenes { expect_preview }

test "a stranger's song with no album tag stays, unless it comes next" with scenarios {
  export_text = """
    path,artist,album,title,track,year
    Downloads/1.mp3,Ada,Tides,Song 1,1,1999
    Downloads/2.mp3,Ada,Tides,Song 2,2,1999
    Downloads/3.mp3,Ada,Tides,Song 3,3,1999
    Downloads/Believe.mp3,Cher,,Believe,11,1998
    rip/1.mp3,Bo,Arcs,Song 1,1,2001
    rip/2.mp3,Bo,Arcs,Song 2,2,2001
    rip/3.mp3,Bo,Arcs,Song 3,3,2001
    rip/4.mp3,Wes,,Song 4,4,1997
    """
  expected = """
    Ada/Tides (1999)/  (album, 3 tracks)
      01 Song 1.mp3  <- Downloads/1.mp3
      02 Song 2.mp3  <- Downloads/2.mp3
      03 Song 3.mp3  <- Downloads/3.mp3

    Bo/Arcs (2001)/  (album, 4 tracks)
      01 Song 1.mp3  <- rip/1.mp3
      02 Song 2.mp3  <- rip/2.mp3
      03 Song 3.mp3  <- rip/3.mp3
      04 Song 4.mp3  <- rip/4.mp3

    Staying where they are:
      Downloads/Believe.mp3: nothing says which album it's from

    7 tracks in 2 releases. 0 releases are incomplete.
    """
  expect_preview(export_text, expected)
}

type Kinship = stranger | no_artist | no_year | same_year | same_artist | guest_on_it | album_artist
type TrackNumber = Int where 1 <= it <= 12

test "a track with no album tag joins its neighbors just if it's akin to them, or is expected" (
  has_number: [Bool; 8],
  number: TrackNumber,
  kinship: Kinship,
  has_totals: Bool,
  is_record: Bool,
) {
  numbers = [1, 2] + List.filled_by(8, at => at + 3).filter(own => has_number[own - 3])
  (side, total) = (if is_record { "A" } else { "" }, if has_totals { "/10" } else { "" })
  (artist, tags) = match kinship {
    :stranger => ("Cher", "year=1998")
    :no_artist => ("", "year=1998")
    :no_year => ("Cher", "year=")
    :same_year => ("Cher", "year=1999")
    :same_artist => ("ADA & Cher", "year=1998")
    :guest_on_it => ("Bo", "year=1998")
    :album_artist => ("Cher", "year=1998|by=Ada")
  }

  plan = plan_of(
    rows("x/a#.mp3|Ada feat. Bo|Tides|{side}#{total}|year=1999", numbers)
      + ["x/b.mp3|{artist}||{side}{number}|{tags}"]
  )
  is_expected = number <= if has_totals { 10 } else { numbers[numbers.size - 1] + 1 }
  if numbers.has(number) or (kinship == :stranger and not is_expected) {
    expect plan.leftovers == [Leftover { path: "x/b.mp3", reason: :no_album }]
  } else {
    expect plan.leftovers.is_empty()
    if is_expected and not has_totals { expect plan.albums.size == 1 }
  }
}

test "guests with no album tag may follow one another, but don't vouch for a later stranger" {
  album = rows("x/a#.mp3|Ada|Tides|#|year=1999", [1, 2, 3, 4, 5, 6, 7, 8])
  others = rows("x/b#.mp3|Cher||#|year=1998", [14, 11, 10]) + ["x/a9.mp3|Ada||9"]
  expect albums_of(album + others) == "a1 a2 a3 a4 a5 a6 a7 a8 a9 b10 b11"
}

test "a stranger takes no place from the album's own track, and none on a disc that it lacks" {
  stranger = "x/0.mp3|Cher||3|year=1998"
  expect albums_of(ada_in_x([1, 2, 4, 5]) + [stranger, "x/a3.mp3|Ada||3"]) == "a1 a2 a3 a4 a5"
  expect albums_of(rows("x/a#.mp3|Ada|Tides|#|disc=2|year=1999", [1, 2, 4]) + [stranger])
    == "a1 a2 a4"
}

test "a stranger's number is no gap in a set that's numbered like 203" {
  lines = rows("x/#.mp3|Ada|Tides|#|year=1999", [101, 102, 201]) + ["x/b.mp3|Cher||11|year=1998"]
  plan = plan_of(lines)
  expect plan.leftovers.size == 1 and plan.albums[0].missing.is_empty()
}
