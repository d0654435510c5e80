import server/scenarios { run_command, write_file }
import ./main { on_machine }
import ./samples { rows, shelved }
import ./scenes { expect_missing, expect_preview, move_command }

test "a set whose first disc names the bonus disc is one edition, wherever its discs lie" {
  words = each("with Bonus Disc", "Bonus CD")
  later = each(words, "Bonus Disc: Demos")
  folder = each("x/", "y/", "x/CD2/", "")
  expect shelved([
    "x/a.mp3|Ada|Tides ({words})|1|disc={each("", "1", "1/2")}",
    "{folder}b.mp3|Ada|{each("Tides", "Tidse")} ({later})|1|disc=2/2",
  ]) == ["Ada/Tides [{words}]/1-01 a.mp3", "Ada/Tides [{words}]/2-01 b.mp3"]
}

test "guests, many artists or a lack of brackets don't part such a set" {
  title = each("Tides (with Bonus Disc)", "Tides + Bonus CD")
  artist = each("Ada", "Artist #")
  lines = rows("x/#.mp3|{artist}|{title}|#|disc=1", [1, 2, 3])
    + rows("y/#.mp3|{artist}|{title}|#|disc=2", [1, 2, 3])
    + ["y/4.mp3|Bo|{title}|4|disc=2|year=1990"]
  expect samples.plan_of(lines).albums.size == 1
}

test "another artist's or another edition's first disc leaves a bonus disc with its own set" {
  other = each(
    "Bo|Tides (Bonus Disc)|1|disc=1/2",
    "Ada|Tides (Mono) (Bonus Disc)|1|disc=1/2",
    "Ada|Tides (with Bonus CD)|1|disc=1/2",
    "Ada|Tides (Bonus Disc)|1",
  )
  shelf = shelved([
    "x/a.mp3|Ada|Tides|1|disc=1/2",
    "y/b.mp3|Ada|Tides (Bonus Disc)|1|disc=2/2",
    "z/c.mp3|{other}",
  ])
  expect shelf[0] == "Ada/Tides/1-01 a.mp3" and shelf[1] == "Ada/Tides/2-01 b.mp3"
}

test "wherever and however a bonus disc is named, its disc tag joins it to its own edition" {
  words = each("Bonus Disc", "BONUS CD", "bonus-disk", "Bonus CD 2")
  (edition, name) = each(
    ("", "Tides ({words})"),
    ("", "Tides [{words}: Demos]"),
    ("", "Tides - {words}"),
    ("", "Tides ({words} Edition)"),
    (" [Deluxe]", "Tides ({words}) [Deluxe]"),
    (" [Deluxe]", "Tides (Deluxe, {words})"),
    (" [Deluxe]", "Tides ({words} - Deluxe)"),
    (" [Deluxe Edition]", "Tides Deluxe Edition {words}"),
  )
  (folder, album) = each(("y", name), (name, "Tides"), (name, name))
  expect shelved([
    "x/a.mp3|Ada|Tides{edition}|1|disc=1/2",
    "z/a.mp3|Ada|Tides (Mono)|1|disc=1/2",
    "{folder}/b.mp3|Ada|{album}|1|disc={each("2", "2/2")}",
  ])
    == [
      "Ada/Tides{edition}/1-01 a.mp3",
      "Ada/Tides [Mono]/1-01 a.mp3",
      "Ada/Tides{edition}/2-01 b.mp3",
    ]
}

test "without a disc tag of 2 or more, a bonus disc is an edition" {
  (folder, album) = each(("y", "Tides (Bonus Disc)"), ("Tides (Bonus Disc)", "Tides"))
  (file, tag) = each(("b", ""), ("b", "1"), ("b", "1/2"), ("CD2/b", ""), ("2-02 b", ""))
  shelf = shelved(["x/a.mp3|Ada|Tides|1", "{folder}/{file}.mp3|Ada|{album}|2|disc={tag}"])
  expect shelf[0] == "Ada/Tides/01 a.mp3" and shelf[1].starts_with("Ada/Tides [Bonus Disc]/")
}

test "a bonus disc's folder is part of its set's, and a whole set's folder keeps its edition" {
  lines: List<Text> = [
    "Tides (Mono)/a.mp3|Ada|Tides|1",
    "Tides (Mono)/Bonus CD/b.mp3|Ada|Tides|1|disc=2",
  ]
  expect shelved(lines) == ["Ada/Tides [Mono]/1-01 a.mp3", "Ada/Tides [Mono]/2-01 b.mp3"]
  expect shelved(rows("Tides (Bonus Disc)/a#.mp3|Ada|Tides|1|disc=#", [1, 2]))
    == ["Ada/Tides [Bonus Disc]/1-01 a1.mp3", "Ada/Tides [Bonus Disc]/2-01 a2.mp3"]
}

test "a bonus disc with a disc tag is part of its set" with scenarios {
  export_text = """
    path,artist,album,title,track,disc,year
    t/1.mp3,Ada,Tides (Deluxe),Surf,1/2,1/2,1994
    t/2.mp3,Ada,Tides (Deluxe),Ebb,2/2,1/2,1994
    b/1.mp3,Ada,Tides (Deluxe) (Bonus Disc),Demo,1/1,2/2,1994
    a/1.mp3,Bo,Arcs,Rise,1/1,,2001
    c/1.mp3,Bo,Arcs (Bonus Disc),Sketch,1/1,,2001
    """
  expected = """
    Ada/Tides (1994) [Deluxe]/  (album, 2 discs, 3 tracks)
      1-01 Surf.mp3  <- t/1.mp3
      1-02 Ebb.mp3   <- t/2.mp3
      2-01 Demo.mp3  <- b/1.mp3

    Bo/Arcs (2001)/  (album, 1 track)
      01 Rise.mp3  <- a/1.mp3

    Bo/Arcs (2001) [Bonus Disc]/  (album, 1 track)
      01 Sketch.mp3  <- c/1.mp3

    5 tracks in 3 releases. 0 releases are incomplete.
    """
  expect_preview(export_text, expected)
}

test "a set keeps its later discs from a namesake, and a bonus disc that disc 1 names"
    with scenarios {
  export_text = """
    path,artist,album,title,track,disc,year
    pile1/a.mp3,Ada,Tides,Ebb,2/2,1/2,1985
    pile1/b.mp3,Ada,Tides,Flow,1/1,2/2,1985
    pile1/c.mp3,Bo,Tides,Rise,1/3,1/1,2011
    pile1/d.mp3,Bo,Tides,Fall,3/3,1/1,2011
    pile2/e.mp3,Ada,Tides,Surf,1/2,1/2,1985
    s/ink.mp3,Cy,Sketches (with Bonus Disc),Ink,1/1,1/2,2010
    s/chalk.mp3,Cy,Sketches (with Bonus Disc),Chalk,1/1,2/2,2010
    """
  expected = """
    Ada/Tides (1985)/  (album, 2 discs, 3 tracks)
      1-01 Surf.mp3  <- pile2/e.mp3
      1-02 Ebb.mp3   <- pile1/a.mp3
      2-01 Flow.mp3  <- pile1/b.mp3

    Bo/Tides (2011)/  (album, 2 tracks)
      01 Rise.mp3  <- pile1/c.mp3
      03 Fall.mp3  <- pile1/d.mp3
      MISSING track 2

    Cy/Sketches (2010) [with Bonus Disc]/  (album, 2 discs, 2 tracks)
      1-01 Ink.mp3    <- s/ink.mp3
      2-01 Chalk.mp3  <- s/chalk.mp3

    7 tracks in 3 releases. 1 release is incomplete.
    """
  expect_preview(export_text, expected)
}

test "a bonus disc and the disc 1 that names it find each other, whichever comes first"
    with scenarios {
  on_machine(() => {
    (first, bonus) = ("Ink,1,1/2", "Chalk,1,2/2")
    title = each("Sketches (with Bonus Disc)", "Sketches + Bonus CD")
    for at, row in each([first, bonus], [bonus, first]) {
      write_file("tags.csv", "path,artist,album,title,track,disc\n{at}.mp3,Cy,{title},{row}")
      write_file("heap/{at}.mp3", row)
      expect run_command(move_command).exit_code == 0
    }

    expect_missing("2 tracks in 1 release. 0 releases are incomplete.\n")
  })
}
