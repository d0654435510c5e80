import server/scenarios
import ./samples { Few, ada_in_x, albums_of, memberships, plan_of, rows }
import ./scenes { expect_preview }

test "a track that lies with a namesake goes to its own artist's album" with scenarios {
  export_text = """
    path,artist,album artist,album,title,track,year
    dl/q1.mp3,Queen,Queen,Greatest Hits,Flash,1/5,1981
    dl/q2.mp3,Queen,Queen,Greatest Hits,Bicycle Race,2/5,1981
    dl/q4.mp3,Queen,Queen,Greatest Hits,Save Me,4/5,1981
    dl/q5.mp3,Queen,Queen,Greatest Hits,Killer Queen,5/5,1981
    abba/a1.mp3,ABBA,ABBA,Greatest Hits,SOS,1/3,1975
    abba/a2.mp3,ABBA,ABBA,Greatest Hits,Waterloo,2/3,1975
    dl/a3.mp3,ABBA,ABBA,Greatest Hits,Fernando,3/3,1975
    """
  expected = """
    ABBA/Greatest Hits (1975)/  (album, 3 tracks)
      01 SOS.mp3       <- abba/a1.mp3
      02 Waterloo.mp3  <- abba/a2.mp3
      03 Fernando.mp3  <- dl/a3.mp3

    Queen/Greatest Hits (1981)/  (album, 4 tracks)
      01 Flash.mp3         <- dl/q1.mp3
      02 Bicycle Race.mp3  <- dl/q2.mp3
      04 Save Me.mp3       <- dl/q4.mp3
      05 Killer Queen.mp3  <- dl/q5.mp3
      MISSING track 3

    7 tracks in 2 releases. 1 release is incomplete.
    """
  expect_preview(export_text, expected)
}

test "a stray doesn't split the scattered compilation that it lies with" with scenarios {
  export_text = """
    path,artist,album artist,album,title,track,year
    pile1/v1.mp3,Bo,Various Artists,Tides,One,1/6,1981
    pile1/v2.mp3,Cy,Various Artists,Tides,Two,2/6,1981
    pile1/v3.mp3,Di,Various Artists,Tides,Three,3/6,1981
    pile2/v4.mp3,Ed,Various Artists,Tides,Four,4/6,1981
    pile2/v5.mp3,Flo,Various Artists,Tides,Five,5/6,1981
    pile2/v6.mp3,Gus,Various Artists,Tides,Six,6/6,1981
    pile3/a1.mp3,Ada,,Tides,Surf,1/4,1991
    pile3/a2.mp3,Ada,,Tides,Ebb,2/4,1991
    pile3/a3.mp3,Ada,,Tides,Flow,3/4,1991
    pile1/a4.mp3,Ada,,Tides,Calm,4/4,1991
    """
  expected = """
    Ada/Tides (1991)/  (album, 4 tracks)
      01 Surf.mp3  <- pile3/a1.mp3
      02 Ebb.mp3   <- pile3/a2.mp3
      03 Flow.mp3  <- pile3/a3.mp3
      04 Calm.mp3  <- pile1/a4.mp3

    Various Artists/Tides (1981)/  (compilation, 6 tracks)
      01 Bo - One.mp3    <- pile1/v1.mp3
      02 Cy - Two.mp3    <- pile1/v2.mp3
      03 Di - Three.mp3  <- pile1/v3.mp3
      04 Ed - Four.mp3   <- pile2/v4.mp3
      05 Flo - Five.mp3  <- pile2/v5.mp3
      06 Gus - Six.mp3   <- pile2/v6.mp3

    10 tracks in 2 releases. 0 releases are incomplete.
    """
  expect_preview(export_text, expected)
}

test "an odd track whose artist has nothing elsewhere is still a guest" with scenarios {
  export_text = """
    path,artist,album artist,album,title,track,year
    t/1.mp3,Ada,Ada,Tides,Surf,1/4,1991
    t/2.mp3,Ada,Ada,Tides,Ebb,2/4,1991
    t/4.mp3,Ada,Ada,Tides,Calm,4/4,1991
    t/3.mp3,Bo,Bo,Tides,Flow,3/4,1975
    """
  expected = """
    Ada/Tides (1991)/  (album, 4 tracks)
      01 Surf.mp3  <- t/1.mp3
      02 Ebb.mp3   <- t/2.mp3
      03 Flow.mp3  <- t/3.mp3
      04 Calm.mp3  <- t/4.mp3

    4 tracks in 1 release. 0 releases are incomplete.
    """
  expect_preview(export_text, expected)
}

// What has become of one of an album's last three tracks. It may lie in the folder of the first or
// the second of its namesakes.
type Whereabouts = at_home | lost | loose | with_next | with_last
type Difference = year | total | both
type Namesake = other_artist | same_artist | compilation

test "namesakes get their own tracks back, whichever of their folders those lie in" (
  whereabouts: [[Whereabouts; 3]; 3],
  difference: Difference,
  namesake: Namesake,
  is_common_title: Bool,
  has_album_artist: Bool,
  folder_names: [Few; 3],
) {
  title = if is_common_title { "Greatest Hits" } else { "Night Ferry" }
  second = match namesake {
    :other_artist => "Bo"
    :same_artist => "Ada"
    :compilation => "Artist #"
  }

  // One artist's tracks of one year, on different discs, would rightly be one set.
  disc = if namesake == :same_artist and difference == :total { "CD1" } else { "CD2" }
  names: List<Text> = ["rip", title, "{title} (Remastered)", disc]
  homes = List.filled_by(3, at => "r{at}/{names[folder_names[at]]}/")
  var lines = List<Text>(), expected = List<List<Text>>()
  for at, artist in ["Ada", second, "Cy"] {
    year = if difference == :total { 1999 } else { 1990 + at }
    total = if difference == :year { 8 } else { 8 + at }
    owner = if artist.has('#') { "VA" } else if has_album_artist { artist } else { "" }
    var members = List<Text>()
    for number in 1..=8 {
      place: Whereabouts = if number <= 5 { :at_home } else { whereabouts[at][number - 6] }
      folder = match place {
        :at_home => homes[at]
        :lost => continue
        :loose => if folder_names[at] < 2 { "" } else { continue }  // It would need its folder.
        :with_next => homes[(at + 1) % 3]
        :with_last => homes[(at + 2) % 3]
      }

      path = "{folder}{at}_{number}.mp3"
      lines.append(rows("{path}|{artist}|{title}|#/{total}|by={owner}|year={year}", [number]))
      members.push(path)
    }

    expected.push(members.sorted())
  }

  expect memberships(plan_of(lines)) == expected.sorted()
}

test "an odd track stays as a guest unless its artist has its edition, year, total and a gap" {
  (tags, numbers) = each(
    ("Tides (Mono)|#/6|year=1990", [1, 2]),
    ("Tides|#/6|year=1991", [1, 2]),
    ("Tides|#/6", [1, 2]),
    ("Tides|#/7|year=1990", [1, 2]),
    ("Tides|#/6|year=1990", [1, 3]),
  )
  expect albums_of(
    ada_in_x([1, 2, 4]) + ["x/a3.mp3|Bo|Tides|3/6|year=1990"] + rows("y/b#.mp3|Bo|{tags}", numbers)
  ) == "a1 a2 a3 a4 / b1 b{numbers[1]}"
}

test "a stray finds its album despite a guest, a typo, or a tag that neither has" {
  (stray, own) = each(
    ("Bo feat. Cy|Tides|3/4|year=1990", "/4|year=1990"),
    ("Cy|Tidse|3/4|year=1990|by=Bo", "/4|year=1990"),
    ("Bo|Tides|3/4", "/4"),
    ("Bo|Tides|3|year=1990", "|year=1990"),
  )
  expect albums_of(
    ada_in_x([1, 2, 4]) + ["x/b3.mp3|{stray}"] + rows("y#/b#.mp3|Bo|Tides|#{own}", [1, 2, 4])
  ) == "a1 a2 a4 / b1 b2 b3 b4"
}

test "a gap that the album's own guest fills is no gap" {
  expect albums_of(
    ada_in_x([1, 2, 4])
      + ["x/a3.mp3|Bo|Tides|3/4|year=1990", "y/b3.mp3|Cy|Tides|3/4|year=1985"]
      + rows("y/b#.mp3|Bo|Tides|#/4|year=1990", [1, 2, 4])
  ) == "a1 a2 a3 a4 / b1 b2 b3 b4"
}

test "of two odd tracks, only the one with a gap leaves" {
  expect albums_of(
    ada_in_x([1, 2, 5, 6])
      + ["x/b3.mp3|Bo|Tides|3/4|year=1990", "x/a4.mp3|Bo|Tides|4/4|year=1990"]
      + rows("y/b#.mp3|Bo|Tides|#/4|year=1990", [1, 2, 4])
  ) == "a1 a2 a4 a5 a6 / b1 b2 b3 b4"
}

test "strays find each other, though none of them is at home" {
  expect albums_of(
    ada_in_x([1, 2, 5, 6])
      + rows("x/b#.mp3|Bo|Tides|#/4|year=1990", [3, 4])
      + rows("y/c#.mp3|Cy|Tides|#/5|year=1985", [2, 3, 4])
      + ["y/b1.mp3|Bo|Tides|1/4|year=1990"]
  ) == "a1 a2 a5 a6 / b1 b3 b4 / c2 c3 c4"
}

test "a guest isn't drawn away by their other track on the same album, or on a copy of it" {
  guest = "#.mp3|Bo|Tides|#/6|year=1990"
  expect albums_of(
    ada_in_x([1, 2])
      + rows("y/a#.mp3|Ada|Tides|#/6|year=1999", [5, 6])
      + rows("x/a{guest}", [3])
      + rows("y/a{guest}", [4])
  ) == "a1 a2 a3 a4 a5 a6"
  expect albums_of(ada_in_x([1, 2, 5, 6]) + rows("x/a{guest}", [3, 4]) + rows("b{guest}", [4]))
    == "a1 a2 a3 a4 a5 a6 / b4"
  expect albums_of(
    ada_in_x([1, 2])
      + rows("y/b#.mp3|Ada|Tides|#/6|year=1999", [1, 2])
      + rows("x/a{guest}", [3])
      + rows("y/b{guest}", [4])
  ) == "a1 a2 a3 / b1 b2 b4"
}

test "two guests with one year don't leave together just because they name the album's artist" {
  expect albums_of(
    ada_in_x([1, 2, 5, 6])
      + ["x/a3.mp3|Bo|Tides|3/6|year=1990|by=Ada", "a4.mp3|Cy|Tides|4/6|year=1990|by=Ada"]
  ) == "a1 a2 a3 a4 a5 a6"
}

test "a stray doesn't draw the rest of its album into the gaps of another" {
  tags = "{each("Ada", "Bo")}|Tides|#/6|year=1990"
  expect albums_of(
    ada_in_x([1, 2, 4, 6]) + rows("x/b#.mp3|{tags}", [3]) + rows("y/b#.mp3|{tags}", [5])
  ) == "a1 a2 a4 a6 / b3 b5"
}

test "a track isn't taken away from a guest who has nothing else to go by" {
  expect albums_of(
    ada_in_x([1])
      + ["x/a2.mp3|Bo|Tides|2/6|year=1990"]
      + rows("y/a#.mp3|Ada|Tides|#/6|year=1999", [3, 4, 5])
  ) == "a1 a2 a3 a4 a5"
}

test "a collection keeps the songs that share a year with one that's loose" {
  expect albums_of(
    rows("x/a#.mp3|Ada|Gold|#/9|year=199#", [1, 2, 3]) + ["a5.mp3|Ada|Gold|5/9|year=1993"]
  ) == "a1 a2 a3 a5"
}

test "a stray takes its lyrics along, and leaves each album its cover" {
  lines = rows("x/y/CD1/a#.mp3|Ada|Tides|#/6|year=1999", [1, 2, 4])
    + ["x/y/CD1/b3.mp3|Bo|Tides|3/4|year=1990|title=Ebb"]
    + rows("x/b#.mp3|Bo|Tides|#/4|year=1990", [1, 2])
  plan = plan_of(lines, ["x/y/Ebb.lrc", "x/y/cover.jpg", "x/cover.jpg"])
  expect plan.albums.map(album => album.extras.map(file => file.from))
    == [["x/y/cover.jpg"], ["x/y/Ebb.lrc", "x/cover.jpg"]]
}

test "a stray that goes back doesn't help its album to take a namesake's track in turn" {
  expect albums_of(
    ada_in_x([1, 2])
      + ["x/b5.mp3|Bo|Tides|5/6|year=1990", "y/a3.mp3|Ada|Tides|3/6|year=1999"]
      + ["y/b2.mp3|Bo|Tides|2/6|year=1990", "z/b4.mp3|Bo|Tides|4/6|year=1990"]
  ) == "a1 a2 a3 / b2 b4 b5"
}

test "an album's tracks don't leave their folder because as many guests share another year" {
  expect albums_of(
    ada_in_x([2, 4])
      + rows("x/a#.mp3|Guest #|Tides|#/6|year=1990", [3, 5])
      + ["a6.mp3|Ada|Tides|6/6|year=1999"]
  ) == "a2 a3 a4 a5 a6"
}

test "piles of strays aren't taken for copies of a compilation, but real copies stay whole" {
  piles = ["a", "b", "c"].flat_map(artist => {
    at = Int(artist[0] - 'a')
    [0, 1].map(pile => {
      number = (at + pile) % 3 + 1
      "{pile}/{artist}{number}.mp3|{artist}|Gold|{number}/3|year=199{at}"
    })
  })

  expect albums_of(piles) == "a1 a2 / b2 b3 / c1 c3"
  expect albums_of(
    rows("x/a#.mp3|Artist #|Gold|#/5|year=199#", [1, 2, 3])
      + rows("y/b#.mp3|Artist #|Gold|#/5|year=199#", [1, 2, 3])
      + ["x/a4.mp3|Bo|Gold|4/5|year=1985", "y/b5.mp3|Bo|Gold|5/5|year=1985"]
  ) == "a1 a2 a3 a4 / b1 b2 b3 b5"
}

test "a set that's mixed with a namesake keeps its later discs, whatever their lengths" {
  (ours, theirs) = each(("1985", "2011"), ("1985", "1985"), ("", ""))
  (album, disc_tag) = each(("Tides", "@/3"), ("Tides", "@"), ("Tides (Disc @)", ""))
  var lines = rows("x/b#.mp3|Bo|Tides|#/12|year={theirs}", [1, 3, 4, 5, 6, 7, 8, 9, 10])
  for (path, disc, count) in [
    ("y/a1", "1", "1/2"),
    ("x/a2", "1", "2/2"),
    ("x/a3", "2", "1/1"),
    ("x/a4", "3", "1/3"),
    (each("x/a5", "y/a5"), "3", "3/3"),
  ] {
    lines.push("{path}.mp3|Ada|{album}|{count}|disc={disc_tag}|year={ours}".replace("@", disc))
  }

  expect albums_of(lines) == "a1 a2 a3 a4 a5 / b1 b10 b3 b4 b5 b6 b7 b8 b9"
}

test "a guest on a later disc stays, if their own album has no such disc or another total on it" {
  set = rows("x/a#.mp3|Ada|Tides|#/4|disc=2|year=1999", [1, 2, 4])
    + ["x/a3.mp3|Bo|Tides|3/4|disc=2|year=1990"]
  (first, second) = each(("", ""), ("1/1", "1/1"), ("1", "2"), ("1/2", "2/2"))
  expect albums_of(
    set + [
      "y/b1.mp3|Bo|Tides|1/5|disc={first}|year=1990",
      "y/b2.mp3|Bo|Tides|2/5|disc={second}|year=1990",
    ]
  ) == "a1 a2 a3 a4 / b1 b2"
}

test "a later disc in a folder of its own leaves a namesake as that disc" {
  expect albums_of(
    rows("x/b#.mp3|Bo|Tides|#/4|year=2011", [1, 3, 4])
      + ["y/a1.mp3|Ada|Tides|1/2|year=1985", "x/CD1/a2.mp3|Ada|Tides|2/2|year=1985"]
      + ["x/CD2/a3.mp3|Ada|Tides|1/1|year=1985"]
  ) == "a1 a2 a3 / b1 b3 b4"
}
