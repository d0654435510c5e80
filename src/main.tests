// These tests run the real main on a simulated machine.
import server/scenarios { CommandResult, check_concurrent, main_host, run_command, write_file }
import ./scenes {
  add_batch, delete_file, expect_missing, expect_preview, expect_refusal, move_command, set_mode,
  shelve, two_copies, two_copies_heap, with_heap,
}

// Runs a scene on a simulated machine that has the real main, and no files.
pub fn on_machine(scene: fn()) { scenarios.run(main, autostart: false, () => scene()) }

const tags = """
  path,artist,album,title,track,year
  x/one.mp3,Ada,Tides,Ebb,1/3,1999
  three.mp3,Ada feat. Bo,tides,Flow,3/3,1999
  gone.mp3,Ada,Tides,Slack,2/3,1999
  loose.mp3,Cy,,Sketch,,
  """

test "the preview shows the shelves, what's missing and what stays" with scenarios {
  with_heap(tags, ["x/one.mp3", "three.mp3", "loose.mp3", "rip\u{1b}.log"], () => {
    expected = """
      Ada/Tides (1999)/  (album, 2 tracks)
        01 Ebb.mp3   <- x/one.mp3
        03 Flow.mp3  <- three.mp3
        MISSING track 2

      Staying where they are:
        loose.mp3: nothing says which album it's from
        rip\u{fffd}.log: it isn't music, a picture or lyrics

      In the export, but not in the heap:
        gone.mp3 (line 4)

      2 tracks in 1 release. 1 release is incomplete.
      Nothing has moved yet. Add --move to go ahead.

      """
    expect run_command("tags.csv heap shelf") == CommandResult { stdout: expected }
  })
}

test "the preview tells a compilation from an album with its title" with scenarios {
  rows = """
    path,artist,album,title,track,disc
    mix/a.mp3,Ada,Summer,Ebb,1,1/2
    mix/b.mp3,Bo,Summer,Flow,2,1/2
    mix/c.mp3,Cy,Summer,Slack,3,1/2
    own/a.mp3,Ada,Summer,Ebb,1,
    """
  with_heap(rows, ["mix/a.mp3", "mix/b.mp3", "mix/c.mp3", "own/a.mp3"], () => {
    expected = """
      Ada/Summer/  (album, 1 track)
        01 Ebb.mp3  <- own/a.mp3

      Various Artists/Summer/  (compilation, 2 discs, 3 tracks)
        1-01 Ada - Ebb.mp3   <- mix/a.mp3
        1-02 Bo - Flow.mp3   <- mix/b.mp3
        1-03 Cy - Slack.mp3  <- mix/c.mp3
        MISSING disc 2

      4 tracks in 2 releases. 1 release is incomplete.
      Nothing has moved yet. Add --move to go ahead.

      """
    expect run_command("tags.csv heap shelf") == CommandResult { stdout: expected }
  })
}

test "a folder that can't be read is listed as staying" with scenarios {
  with_heap(tags, ["x/one.mp3", "closed/b.mp3"], () => {
    set_mode("heap/closed", 0)
    shown = run_command("tags.csv heap shelf")
    expect shown.exit_code == 0
    expect shown.stdout.contains(
      "Staying where they are:\n  closed: it's a link, a special file or a closed folder\n\n"
    )
  })
}

test "input that can't be used is refused with the reason" with scenarios {
  with_heap(tags, ["x/one.mp3"], () => {
    write_file("bad.csv", "")
    (arguments, message) = each(
      ("bad.csv heap shelf", "bad.csv: it's empty"),
      ("none.csv heap shelf", "none.csv: no such file or folder"),
      ("tags.csv none shelf", "none: no such file or folder"),
      ("tags.csv bad.csv shelf", "bad.csv: it isn't a folder"),
      ("tags.csv heap bad.csv", "bad.csv: it isn't a folder"),
    )
    expect run_command(arguments + each("", " --move"))
      == CommandResult { exit_code: 2, stderr: "albums: {message}\n" }
  })
}

test "two moves at once act as if one ran after the other" with scenarios {
  with_heap(two_copies, two_copies_heap, () => {
    write_file("other/b.flac", "another heap")
    second = each(move_command, "tags.csv other shelf --move", "tags.csv heap elsewhere --move")
    check_concurrent(move_command, second, busy: ["busy with another move"])
  })
}

test "vinyl tracks keep their sides and their order" with scenarios {
  rows = """
    path,artist,album,title,track,disc,year
    lp/w.flac,Ada,Tides,Calm,b2/4,,1994
    lp/x.flac,Ada,Tides,Surf,A1/4,,1994
    lp/y.flac,Ada,Tides,Skit,B1/4,,1994
    lp/z.flac,Ada,Tides,Skit,A2/4,,1994
    arcs/e.flac,Bo,Arcs,Rise,A1/4,1/2,2001
    arcs/f.flac,Bo,Arcs,Peak,B1/4,1/2,2001
    arcs/g.flac,Bo,Arcs,Fall,C1/4,2/2,2001
    arcs/h.flac,Bo,Arcs,Rest,D1/4,2/2,2001
    """
  expected = """
    Ada/Tides (1994)/  (album, 4 tracks)
      A1 Surf.flac  <- lp/x.flac
      A2 Skit.flac  <- lp/z.flac
      B1 Skit.flac  <- lp/y.flac
      B2 Calm.flac  <- lp/w.flac
      B1 Skit.lrc   <- lp/y.lrc

    Bo/Arcs (2001)/  (album, 2 discs, 4 tracks)
      1-A1 Rise.flac  <- arcs/e.flac
      1-B1 Peak.flac  <- arcs/f.flac
      2-C1 Fall.flac  <- arcs/g.flac
      2-D1 Rest.flac  <- arcs/h.flac

    8 tracks in 2 releases. 0 releases are incomplete.
    """
  expect_preview(rows, expected, ["lp/y.lrc"])
}

test "the preview names the gaps on each side, and counts what else is missing" with scenarios {
  rows = """
    path,artist,album,title,track,year
    lp/x.flac,Ada,Tides,Surf,A1/6,1994
    lp/y.flac,Ada,Tides,Ebb,A3/6,1994
    lp/z.flac,Ada,Tides,Calm,B2/6,1994
    old/x.mp3,Ada,Tides,Surf (edit),A1/6,1994
    """
  expected = """
    Ada/Tides (1994)/  (album, 3 tracks)
      A1 Surf.flac  <- lp/x.flac
      A3 Ebb.flac   <- lp/y.flac
      B2 Calm.flac  <- lp/z.flac
      MISSING tracks A2, B1
      MISSING tracks of unknown position: 1

    Ada/Tides (1994) [MP3]/  (album, 1 track)
      A1 Surf (edit).mp3  <- old/x.mp3
      MISSING tracks of unknown position: 5

    4 tracks in 2 releases. 2 releases are incomplete.
    """
  expect_preview(rows, expected)
}

test "--missing goes in the preview's order, and counts only the files that are there"
    with scenarios {
  on_machine(() => {
    _ = shelve([
      "a.mp3,The Adas,Tides,Ebb,1/2",
      "b.mp3,The Adas,Tides,Flow,2/2",
      "c.mp3,Bo,Arcs,Rise,1/2",
      "d.mp3,Bo,Arcs,Fall,2/2",
      "e.mp3,Bo,Arcs,Skit,",
      "f.mp3,Cy,Ink,Blot,1/1",
    ])
    expect_missing("6 tracks in 3 releases. 0 releases are incomplete.\n")

    for path in ["The Adas/Tides/02 Flow", "Bo/Arcs/01 Rise", "Cy/Ink/01 Blot"] {
      delete_file("shelf/{path}.mp3")
    }

    write_file("shelf/Bo/Arcs/01 By Hand.mp3", "by hand")
    expected = """
      The Adas/Tides/  (album, 1 track)
        MISSING track 2

      Bo/Arcs/  (album, 2 tracks, 1 with no number)
        MISSING track 1

      3 tracks in 2 releases. 2 releases are incomplete.

      """
    expect_missing(expected)
  })
}

test "--missing needs a record, and no unfinished move" with scenarios {
  with_heap(two_copies, two_copies_heap, () => {
    expect_refusal("--missing shelf", "shelf: no such file or folder")
    expect_refusal("--missing heap", "the shelf has no record")

    main_host().edit_disk(disk => { disk.denied = ["shelf/Ada/Tides/02 Flow.flac"] })
    expect run_command(move_command).exit_code == 1
    expect_refusal("--missing shelf", "a move has to be finished first")
  })
}

test "a command line has either all three operands or just --missing" with scenarios {
  with_heap(two_copies, two_copies_heap, () => {
    expect_refusal(each("--move", "tags.csv", "tags.csv heap --move"), "too few arguments")
    expect_refusal(
      "--missing shelf " + each("--move", "--complete", "tags.csv", "tags.csv heap shelf"),
      "--missing SHELF takes no other arguments",
    )
  })
}

test "--missing never sees half of a move" with scenarios {
  on_machine(() => {
    _ = shelve(["a.mp3,Bo,Arcs CD1,Rise,1/2"])
    add_batch(["b.mp3,Bo,Arcs CD2,Fall,1/1"])
    (first, second) = each(("--missing shelf", move_command), (move_command, "--missing shelf"))
    check_concurrent(first, second, busy: ["busy with another move"])
  })
}

test "a folder's words for the sound aren't a disc" with scenarios {
  rows = """
    path,artist,album,title,track,year
    Tides [CD FLAC]/1.flac,Bo,Tides,Ebb,1/2,2001
    Tides [CD FLAC]/2.flac,Bo,Tides,Flow,2/2,2001
    Tides [CD V0]/1.mp3,Bo,Tides,Ebb,1/2,2001
    Tides [CD V0]/2.mp3,Bo,Tides,Flow,2/2,2001
    Arcs (CD - V2)/1.mp3,Cy,Arcs,Bow,1/1,2002
    Ink/CD I/1.mp3,Di,Ink,Blot,1/1,2003
    Ink/CD II/1.mp3,Di,Ink,Nib,1/1,2003
    Moss [CD 44.1kHz]/1.flac,Ed,Moss,Fern,1/1,2004
    """
  expected = """
    Bo/Tides (2001)/  (album, 2 tracks)
      01 Ebb.flac   <- Tides [CD FLAC]/1.flac
      02 Flow.flac  <- Tides [CD FLAC]/2.flac

    Bo/Tides (2001) [MP3]/  (album, 2 tracks)
      01 Ebb.mp3   <- Tides [CD V0]/1.mp3
      02 Flow.mp3  <- Tides [CD V0]/2.mp3

    Cy/Arcs (2002)/  (album, 1 track)
      01 Bow.mp3  <- Arcs (CD - V2)/1.mp3

    Di/Ink (2003)/  (album, 2 discs, 2 tracks)
      1-01 Blot.mp3  <- Ink/CD I/1.mp3
      2-01 Nib.mp3   <- Ink/CD II/1.mp3

    Ed/Moss (2004)/  (album, 1 track)
      01 Fern.flac  <- Moss [CD 44.1kHz]/1.flac

    8 tracks in 5 releases. 0 releases are incomplete.
    """
  expect_preview(rows, expected)
}

test "a tagged compilation keeps an artist's three tracks, apart from his own album"
    with scenarios {
  rows = """
    path,artist,album,title,track,year,compilation
    1.mp3,Bing,Christmas Hits,Song 1,1,2004,1
    2.mp3,Al,Christmas Hits,Song 2,2,2004,1
    3.mp3,Bing,Christmas Hits,Song 3,3,2004,1
    4.mp3,Cy,Christmas Hits,Song 4,4,2004,1
    5.mp3,Di,Christmas Hits,Song 5,5,2004,1
    6.mp3,Bing,Christmas Hits,Song 6,6,2004,1
    7.mp3,Ed,Christmas Hits,Song 7,7,2004,1
    8.mp3,Flo,Christmas Hits,Song 8,8,2004,1
    own/1.mp3,Bing,Christmas Hits,Carol 1,1,1955,
    own/2.mp3,Bing,Christmas Hits,Carol 2,2,1955,
    own/3.mp3,Bing,Christmas Hits,Carol 3,3,1955,
    """
  expected = """
    Bing/Christmas Hits (1955)/  (album, 3 tracks)
      01 Carol 1.mp3  <- own/1.mp3
      02 Carol 2.mp3  <- own/2.mp3
      03 Carol 3.mp3  <- own/3.mp3

    Various Artists/Christmas Hits (2004)/  (compilation, 8 tracks)
      01 Bing - Song 1.mp3  <- 1.mp3
      02 Al - Song 2.mp3    <- 2.mp3
      03 Bing - Song 3.mp3  <- 3.mp3
      04 Cy - Song 4.mp3    <- 4.mp3
      05 Di - Song 5.mp3    <- 5.mp3
      06 Bing - Song 6.mp3  <- 6.mp3
      07 Ed - Song 7.mp3    <- 7.mp3
      08 Flo - Song 8.mp3   <- 8.mp3

    11 tracks in 2 releases. 0 releases are incomplete.
    """
  expect_preview(rows, expected)
}

test "a tagged compilation is whole, though it's filed by artist and each has a year"
    with scenarios {
  rows = """
    path,artist,album,title,track,year,compilation
    Bing/Summer Mix/1.mp3,Bing,Summer Mix,Song 1,1/8,1960,1
    Al/Summer Mix/2.mp3,Al,Summer Mix,Song 2,2/8,1961,1
    Bing/Summer Mix/3.mp3,Bing,Summer Mix,Song 3,3/8,1960,1
    Cy/Summer Mix/4.mp3,Cy,Summer Mix,Song 4,4/8,1962,1
    Di/Summer Mix/5.mp3,Di,Summer Mix,Song 5,5/8,1963,1
    Bing/Summer Mix/6.mp3,Bing,Summer Mix,Song 6,6/8,1960,1
    Ed/Summer Mix/7.mp3,Ed,Summer Mix,Song 7,7/8,1964,1
    Flo/Summer Mix/8.mp3,Flo,Summer Mix,Song 8,8/8,1965,1
    """
  expected = """
    Various Artists/Summer Mix/  (compilation, 8 tracks)
      01 Bing - Song 1.mp3  <- Bing/Summer Mix/1.mp3
      02 Al - Song 2.mp3    <- Al/Summer Mix/2.mp3
      03 Bing - Song 3.mp3  <- Bing/Summer Mix/3.mp3
      04 Cy - Song 4.mp3    <- Cy/Summer Mix/4.mp3
      05 Di - Song 5.mp3    <- Di/Summer Mix/5.mp3
      06 Bing - Song 6.mp3  <- Bing/Summer Mix/6.mp3
      07 Ed - Song 7.mp3    <- Ed/Summer Mix/7.mp3
      08 Flo - Song 8.mp3   <- Flo/Summer Mix/8.mp3

    8 tracks in 1 release. 0 releases are incomplete.
    """
  expect_preview(rows, expected)
}
