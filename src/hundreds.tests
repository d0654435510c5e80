import server/scenarios
import ./main { on_machine }
import ./samples
import ./scenes { expect_preview, remembered, shelve }

test "numbers such as 203 are a disc and a track, unless the album counts that high"
    with scenarios {
  export_text = """
    path,artist,album,title,track,year
    t/surf.mp3,Ada,Tides,Surf,101,1994
    t/ebb.mp3,Ada,Tides,Ebb,102,1994
    t/flow.mp3,Ada,Tides,Flow,201,1994
    t/calm.mp3,Ada,Tides,Calm,203,1994
    a/101 Rise.mp3,Bo,Arcs,Rise,,2001
    a/201 Fall.mp3,Bo,Arcs,Fall,,2001
    s/ink.mp3,Cy,Sketches,Ink,99,2010
    s/chalk.mp3,Cy,Sketches,Chalk,101,2010
    """
  expected = """
    Ada/Tides (1994)/  (album, 2 discs, 4 tracks)
      1-01 Surf.mp3  <- t/surf.mp3
      1-02 Ebb.mp3   <- t/ebb.mp3
      2-01 Flow.mp3  <- t/flow.mp3
      2-03 Calm.mp3  <- t/calm.mp3
      MISSING disc 2 track 2

    Bo/Arcs (2001)/  (album, 2 discs, 2 tracks)
      1-01 Rise.mp3  <- a/101 Rise.mp3
      2-01 Fall.mp3  <- a/201 Fall.mp3

    Cy/Sketches (2010)/  (album, 2 tracks)
      099 Ink.mp3    <- s/ink.mp3
      101 Chalk.mp3  <- s/chalk.mp3
      MISSING tracks 1-98, 100

    8 tracks in 3 releases. 2 releases are incomplete.
    """
  expect_preview(export_text, expected)
}

test "a playlist's numbering doesn't invent a disc" with scenarios {
  export_text = """
    path,artist,album,title,track,year
    t/1.mp3,Ada,Tides,Surf,1/3,1994
    t/2.mp3,Ada,Tides,Ebb,2/3,1994
    mix/203 Calm.mp3,Ada,Tides,Calm,3/3,1994
    mix/100 Rise.mp3,Bo,Arcs,Rise,1/1,2001
    """
  expected = """
    Ada/Tides (1994)/  (album, 3 tracks)
      01 Surf.mp3  <- t/1.mp3
      02 Ebb.mp3   <- t/2.mp3
      03 Calm.mp3  <- mix/203 Calm.mp3

    Bo/Arcs (2001)/  (album, 1 track)
      01 Rise.mp3  <- mix/100 Rise.mp3

    4 tracks in 2 releases. 0 releases are incomplete.
    """
  expect_preview(export_text, expected)
}

// Where a track of a set has its number, such as 203, and what else shows its disc.
type Source = tag | name | both
type DiscSign = nothing | tag | wrong_tag | only_total | title | folder
type Sources = List<Source?> where 1 <= it.size <= 4
type SourcesByDisc = List<Sources> where 1 <= it.size <= 3

test "a set numbered in hundreds is shelved just as one with plain numbers and disc tags is" (
  discs: SourcesByDisc,
  sign: DiscSign,
  has_totals: Bool,
) {
  var lines = List<Text>(), plain = List<Text>()
  for disc_at, sources in discs {
    disc = disc_at + 1
    (folder, album, disc_tag) = match sign {
      :nothing => ("x", "Tides", "")
      :tag => ("x", "Tides", "{disc}/{discs.size}")
      :wrong_tag => ("x", "Tides", "1/1")
      :only_total => ("x", "Tides", "/{discs.size}")
      :title => ("x", "Tides CD{disc}", "")
      :folder => ("x/CD{disc}", "Tides", "")
    }

    total = if has_totals { "/{sources.size}" } else { "" }
    of_discs = if sign is :tag | :only_total { "/{discs.size}" } else { "" }
    for at, source in sources {
      number = disc * 100 + at + 1
      (stem, tag) = match source else continue {
        :tag => ("t{number}", "{number}")
        :name => ("{number} t", "")
        :both => ("{number} t", "{number}")
      }

      lines.push("{folder}/{stem}.mp3|Ada|{album}|{tag}{total}|disc={disc_tag}|title=Ebb")
      plain.push("x/t{number}.mp3|Ada|Tides|{at + 1}{total}|disc={disc}{of_discs}|title=Ebb")
    }
  }

  expect samples.shelved(lines) == samples.shelved(plain)
  expect samples.plan_of(lines).albums.map(album => album.missing)
    == samples.plan_of(plain).albums.map(album => album.missing)
}

test "any sign of plain numbers on a track with the title keeps them plain for all" {
  (path, album, tags) = each(
    ("y/a", "Tides", "99"),
    ("y/07 a", "Tides", ""),
    ("y/2-07 a", "Tides", ""),
    ("y/a", "TIDES (Mono)", "100"),
    ("y/300 a", "Tides", ""),
    ("y/a", "Tides", "1001"),
    ("y/a", "Tides", "105/105"),
    ("y/a", "Tides", "105|disc=2"),
    ("y/a", "Tides", "205|disc=1/2"),
    ("y/a", "Tides CD1", "205"),
    ("y/CD2/a", "Tides", "105"),
    ("y/2-105 a", "Tides", ""),
  )
  artist = each("Ada", "Bo")
  shelf = samples.shelved([
    "x/a.mp3|Ada|Tides|203|title=Ebb",
    "z/a.mp3|Ada|Gold|203|title=Ebb",
    "{path}.mp3|{artist}|{album}|{tags}|title=Flow",
  ])
  expect shelf[0].ends_with("203 Ebb.mp3") and shelf[1] == "Ada/Gold/2-03 Ebb.mp3"
}

test "a name such as 203 gives its disc unless music beside it is numbered 100" {
  (other, is_playlist) = each(
    ("mix/100 Rise.mp3", true),
    ("mix/100.flac", true),
    ("mix/100-rise.mp3", true),
    ("mix/100 Rise.jpg", false),
    ("mix/1000 Rise.mp3", false),
    ("mix/200 Rise.mp3", false),
    ("mix/100th.mp3", false),
    ("mix/a/100 Rise.mp3", false),
    ("100 Rise.mp3", false),
  )
  (disc, number) = (each(2, 9), each(3, 12))
  lines: List<Text> = ["mix/{disc * 100 + number} Calm.mp3|Ada|Tides|{number}"]
  has_row = each(false, true) and not other.ends_with(".jpg")
  shelf = if has_row {
    samples.shelved(lines + ["{other}|Bo|Arcs|1"])
  } else {
    samples.shelved(lines, [other])
  }

  prefix = if is_playlist { "" } else { "{disc}-" }
  expect shelf[0] == "Ada/Tides/{prefix}{number.zero_pad(2)} Calm.mp3"
}

test "a lone CD1 folder doesn't contradict 201, but one in a set does" {
  first = "x/CD1/a.mp3|Ada|Tides|201"
  expect samples.shelved([first]) == ["Ada/Tides/2-01 a.mp3"]
  expect samples.shelved([first, "x/CD2/b.mp3|Ada|Tides|202"])
    == ["Ada/Tides/1-201 a.mp3", "Ada/Tides/2-202 b.mp3"]
  expect samples.plan_of(["x/Disc 1 of 2/a.mp3|Ada|Tides|201"]).placements()[0].to
    == "Ada/Tides/1-201 a.mp3"
}

test "a set numbered in hundreds keeps its folder's disc total, and its lyrics" {
  folder = "x/Disc 2 of 3"
  album =
    samples.plan_of(["{folder}/a.mp3|Ada|Tides|201|title=Ebb"], ["{folder}/201 Ebb.lrc"]).albums[0]
  expect album.missing.phrases(true) == ["discs 1, 3"]
  expect album.extras.map(file => file.to) == ["Ada/Tides/2-01 Ebb.lrc"]
}

test "a song called 100 Years doesn't make its folder a playlist" {
  lines: List<Text> = ["x/203 Calm.mp3|Ada|Tides|3", "x/100 Years.mp3|Bo|Arcs|1|title=100 Years"]
  expect samples.shelved(lines)[0] == "Ada/Tides/2-03 Calm.mp3"
}

test "a remembered set that was numbered like 203 is completed, whatever a namesake's numbers"
    with scenarios {
  on_machine(() => {
    _ = shelve(["a.mp3,Ada,Tides,Surf,101/2,1994", "b.mp3,Ada,Tides,Calm,202/2,1994"])
    late: List<Text> = [
      "c.mp3,Ada,Tides,Flow,201/2,1994",
      "d.mp3,Ada,Tides,Ebb,{each(2, 102)}/2,1994",
    ]
    namesake: List<Text> = ["e.mp3,Bo,Tides,Rise,1/1,2011"]
    is_namesake_shelved = each(false, true)
    if is_namesake_shelved { _ = shelve(namesake) }
    _ = shelve(if is_namesake_shelved { late } else { late + namesake })
    expect remembered() == [
      "Ada/Tides (1994)/1-01 Surf.mp3",
      "Ada/Tides (1994)/1-02 Ebb.mp3",
      "Ada/Tides (1994)/2-01 Flow.mp3",
      "Ada/Tides (1994)/2-02 Calm.mp3",
      "Bo/Tides (2011)/01 Rise.mp3",
    ]
  })
}

test "tracks that were taken for a set get their numbers back if the album counts that high"
    with scenarios {
  on_machine(() => {
    _ = shelve(["a.mp3,Cy,Sketches,Ink,101"], ["a.lrc"])
    expected = """
      Cy/Sketches/  (album, 3 tracks, 2 new)
        001 Blot.mp3   <- b.mp3
        099 Chalk.mp3  <- c.mp3
        101 Ink.mp3    (was 01 Ink.mp3)
        101 Ink.lrc    (was 01 Ink.lrc)
        MISSING tracks 2-98, 100

      2 tracks in 1 release. 1 release is incomplete.
      Shelved 4 files.

      """
    expect shelve(["b.mp3,Cy,Sketches,Blot,1", "c.mp3,Cy,Sketches,Chalk,99"]) == expected

    _ = shelve(["d.mp3,Cy,Sketches,Wash,102"])
    expect remembered().last() == "Cy/Sketches/102 Wash.mp3"
  })
}
