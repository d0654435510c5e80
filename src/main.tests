// These tests run the real main on a simulated machine.
import server/scenarios { CommandResult, check_concurrent, main_host, run_command, write_file }
import ./scenes {
  add_batch, delete_file, expect_missing, expect_preview, expect_refusal, move_command, shelve,
  two_copies, two_copies_heap, with_heap,
}

// Runs a scene on a simulated machine that has the real main, and no files.
pub fn on_machine(scene: fn()) { scenarios.run(main, autostart: false, () => scene()) }

test "the preview tells a compilation from an album with its title" with scenarios {
  export_text = """
    path,artist,album,title,track,disc
    mix/a.mp3,Ada,Summer,Ebb,1,1/2
    mix/b.mp3,Bo,Summer,Flow,2,1/2
    mix/c.mp3,Cy,Summer,Slack,3,1/2
    own/a.mp3,Ada,Summer,Ebb,1,
    """
  with_heap(export_text, ["mix/a.mp3", "mix/b.mp3", "mix/c.mp3", "own/a.mp3"], () => {
    expected = """
      Ada/Summer/  (album, 1 track)
        01 Ebb.mp3  <- own/a.mp3

      Various Artists/Summer/  (compilation, 2 discs, 3 tracks)
        1-01 Ada - Ebb.mp3   <- mix/a.mp3
        1-02 Bo - Flow.mp3   <- mix/b.mp3
        1-03 Cy - Slack.mp3  <- mix/c.mp3
        MISSING disc 2

      4 tracks in 2 releases. 1 release is incomplete.
      Nothing has moved yet. Add --move to go ahead.

      """
    expect run_command("tags.csv heap shelf") == CommandResult { stdout: expected }
  })
}

test "input that can't be used is refused with the reason" with scenarios {
  with_heap(two_copies, two_copies_heap, () => {
    write_file("bad.csv", "")
    (arguments, message) = each(
      ("bad.csv heap shelf", "bad.csv: it's empty"),
      ("none.csv heap shelf", "none.csv: no such file or folder"),
      ("tags.csv none shelf", "none: no such file or folder"),
      ("tags.csv bad.csv shelf", "bad.csv: it isn't a folder"),
      ("tags.csv heap bad.csv", "bad.csv: it isn't a folder"),
    )
    expect run_command(arguments + each("", " --move"))
      == CommandResult { exit_code: 2, stderr: "albums: {message}\n" }
  })
}

test "nothing moves if the export has no album column" with scenarios {
  with_heap("path,artist,title\na.mp3,Ada,Ebb\n", ["a.mp3"], () => {
    expect_refusal(move_command, "column")
  })
}

test "two moves at once act as if one ran after the other" with scenarios {
  with_heap(two_copies, two_copies_heap, () => {
    write_file("other/b.flac", "another heap")
    second = each(move_command, "tags.csv other shelf --move", "tags.csv heap elsewhere --move")
    check_concurrent(move_command, second, busy: ["busy with another move"])
  })
}

test "--missing goes in the preview's order, and counts only the files that are there"
    with scenarios {
  on_machine(() => {
    _ = shelve([
      "a.mp3,The Adas,Tides,Ebb,1/2",
      "b.mp3,The Adas,Tides,Flow,2/2",
      "c.mp3,Bo,Arcs,Rise,1/2",
      "d.mp3,Bo,Arcs,Fall,2/2",
      "e.mp3,Bo,Arcs,Skit,",
      "f.mp3,Cy,Ink,Blot,1/1",
    ])
    expect_missing("6 tracks in 3 releases. 0 releases are incomplete.\n")

    for path in ["The Adas/Tides/02 Flow", "Bo/Arcs/01 Rise", "Cy/Ink/01 Blot"] {
      delete_file("shelf/{path}.mp3")
    }

    write_file("shelf/Bo/Arcs/01 By Hand.mp3", "by hand")
    expected = """
      The Adas/Tides/  (album, 1 track)
        MISSING track 2

      Bo/Arcs/  (album, 2 tracks, 1 with no number)
        MISSING track 1

      3 tracks in 2 releases. 2 releases are incomplete.

      """
    expect_missing(expected)
  })
}

test "--missing needs a record, and no unfinished move" with scenarios {
  with_heap(two_copies, two_copies_heap, () => {
    expect_refusal("--missing shelf", "shelf: no such file or folder")
    expect_refusal("--missing heap", "the shelf has no record")

    main_host().edit_disk(disk => { disk.denied = ["shelf/Ada/Tides/02 Flow.flac"] })
    expect run_command(move_command).exit_code == 1
    expect_refusal("--missing shelf", "a move has to be finished first")
  })
}

test "a command line has either all three operands or just --missing" with scenarios {
  with_heap(two_copies, two_copies_heap, () => {
    expect_refusal(each("--move", "tags.csv", "tags.csv heap --move"), "too few arguments")
    expect_refusal(
      "--missing shelf " + each("--move", "--complete", "tags.csv", "tags.csv heap shelf"),
      "--missing SHELF takes no other arguments",
    )
  })
}

test "--missing never sees half of a move" with scenarios {
  on_machine(() => {
    _ = shelve(["a.mp3,Bo,Arcs CD1,Rise,1/2"])
    add_batch(["b.mp3,Bo,Arcs CD2,Fall,1/1"])
    (first, second) = each(("--missing shelf", move_command), (move_command, "--missing shelf"))
    check_concurrent(first, second, busy: ["busy with another move"])
  })
}

test "a tagged compilation keeps an artist's three tracks, apart from his own album"
    with scenarios {
  export_text = """
    path,artist,album,title,track,year,compilation
    1.mp3,Bing,Christmas Hits,Song 1,1,2004,1
    2.mp3,Al,Christmas Hits,Song 2,2,2004,1
    3.mp3,Bing,Christmas Hits,Song 3,3,2004,1
    4.mp3,Cy,Christmas Hits,Song 4,4,2004,1
    5.mp3,Di,Christmas Hits,Song 5,5,2004,1
    6.mp3,Bing,Christmas Hits,Song 6,6,2004,1
    7.mp3,Ed,Christmas Hits,Song 7,7,2004,1
    8.mp3,Flo,Christmas Hits,Song 8,8,2004,1
    own/1.mp3,Bing,Christmas Hits,Carol 1,1,1955,
    own/2.mp3,Bing,Christmas Hits,Carol 2,2,1955,
    own/3.mp3,Bing,Christmas Hits,Carol 3,3,1955,
    """
  expected = """
    Bing/Christmas Hits (1955)/  (album, 3 tracks)
      01 Carol 1.mp3  <- own/1.mp3
      02 Carol 2.mp3  <- own/2.mp3
      03 Carol 3.mp3  <- own/3.mp3

    Various Artists/Christmas Hits (2004)/  (compilation, 8 tracks)
      01 Bing - Song 1.mp3  <- 1.mp3
      02 Al - Song 2.mp3    <- 2.mp3
      03 Bing - Song 3.mp3  <- 3.mp3
      04 Cy - Song 4.mp3    <- 4.mp3
      05 Di - Song 5.mp3    <- 5.mp3
      06 Bing - Song 6.mp3  <- 6.mp3
      07 Ed - Song 7.mp3    <- 7.mp3
      08 Flo - Song 8.mp3   <- 8.mp3

    11 tracks in 2 releases. 0 releases are incomplete.
    """
  expect_preview(export_text, expected)
}

test "a tagged compilation is whole, though it's filed by artist and each has a year"
    with scenarios {
  export_text = """
    path,artist,album,title,track,year,compilation
    Bing/Summer Mix/1.mp3,Bing,Summer Mix,Song 1,1/8,1960,1
    Al/Summer Mix/2.mp3,Al,Summer Mix,Song 2,2/8,1961,1
    Bing/Summer Mix/3.mp3,Bing,Summer Mix,Song 3,3/8,1960,1
    Cy/Summer Mix/4.mp3,Cy,Summer Mix,Song 4,4/8,1962,1
    Di/Summer Mix/5.mp3,Di,Summer Mix,Song 5,5/8,1963,1
    Bing/Summer Mix/6.mp3,Bing,Summer Mix,Song 6,6/8,1960,1
    Ed/Summer Mix/7.mp3,Ed,Summer Mix,Song 7,7/8,1964,1
    Flo/Summer Mix/8.mp3,Flo,Summer Mix,Song 8,8/8,1965,1
    """
  expected = """
    Various Artists/Summer Mix/  (compilation, 8 tracks)
      01 Bing - Song 1.mp3  <- Bing/Summer Mix/1.mp3
      02 Al - Song 2.mp3    <- Al/Summer Mix/2.mp3
      03 Bing - Song 3.mp3  <- Bing/Summer Mix/3.mp3
      04 Cy - Song 4.mp3    <- Cy/Summer Mix/4.mp3
      05 Di - Song 5.mp3    <- Di/Summer Mix/5.mp3
      06 Bing - Song 6.mp3  <- Bing/Summer Mix/6.mp3
      07 Ed - Song 7.mp3    <- Ed/Summer Mix/7.mp3
      08 Flo - Song 8.mp3   <- Flo/Summer Mix/8.mp3

    8 tracks in 1 release. 0 releases are incomplete.
    """
  expect_preview(export_text, expected)
}
