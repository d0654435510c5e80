// These tests run the real main on a simulated machine.
import server/scenarios { CommandResult, check_concurrent, main_host, run_command, write_file }
import ./scenes {
  add_batch, delete_file, expect_missing, expect_refusal, move_command, shelve, two_copies,
  two_copies_heap, with_heap,
}

// Runs a scene on a simulated machine that has the real main, and no files.
pub fn on_machine(scene: fn()) { scenarios.run(main, autostart: false, () => scene()) }

test "input that can't be used is refused with the reason" with scenarios {
  with_heap(two_copies, two_copies_heap, () => {
    write_file("bad.csv", "")
    (arguments, message) = each(
      ("bad.csv heap shelf", "bad.csv: it's empty"),
      ("none.csv heap shelf", "none.csv: no such file or folder"),
      ("tags.csv none shelf", "none: no such file or folder"),
      ("tags.csv bad.csv shelf", "bad.csv: it isn't a folder"),
      ("tags.csv heap bad.csv", "bad.csv: it isn't a folder"),
    )
    expect run_command(arguments + each("", " --move"))
      == CommandResult { exit_code: 2, stderr: "albums: {message}\n" }
  })
}

test "nothing moves if the export has no album column" with scenarios {
  with_heap("path,artist,title\na.mp3,Ada,Ebb\n", ["a.mp3"], () => {
    expect_refusal(move_command, "column")
  })
}

test "two moves at once act as if one ran after the other" with scenarios {
  with_heap(two_copies, two_copies_heap, () => {
    write_file("other/b.flac", "another heap")
    second = each(move_command, "tags.csv other shelf --move", "tags.csv heap elsewhere --move")
    check_concurrent(move_command, second, busy: ["busy with another move"])
  })
}

test "--missing goes in the preview's order, and counts only the files that are there"
    with scenarios {
  on_machine(() => {
    _ = shelve([
      "a.mp3,The Adas,Tides,Ebb,1/2",
      "b.mp3,The Adas,Tides,Flow,2/2",
      "c.mp3,Bo,Arcs,Rise,1/2",
      "d.mp3,Bo,Arcs,Fall,2/2",
      "e.mp3,Bo,Arcs,Skit,",
      "f.mp3,Cy,Ink,Blot,1/1",
    ])
    expect_missing("6 tracks in 3 releases. 0 releases are incomplete.\n")

    for path in ["The Adas/Tides/02 Flow", "Bo/Arcs/01 Rise", "Cy/Ink/01 Blot"] {
      delete_file("shelf/{path}.mp3")
    }

    write_file("shelf/Bo/Arcs/01 By Hand.mp3", "by hand")
    expected = """
      The Adas/Tides/  (album, 1 track)
        MISSING track 2

      Bo/Arcs/  (album, 2 tracks, 1 with no number)
        MISSING track 1

      3 tracks in 2 releases. 2 releases are incomplete.

      """
    expect_missing(expected)
  })
}

test "--missing needs a record, and no unfinished move" with scenarios {
  with_heap(two_copies, two_copies_heap, () => {
    expect_refusal("--missing shelf", "shelf: no such file or folder")
    expect_refusal("--missing heap", "the shelf has no record")

    main_host().edit_disk(disk => { disk.denied = ["shelf/Ada/Tides/02 Flow.flac"] })
    expect run_command(move_command).exit_code == 1
    expect_refusal("--missing shelf", "a move has to be finished first")
  })
}

test "a command line has either all three operands or just --missing" with scenarios {
  with_heap(two_copies, two_copies_heap, () => {
    expect_refusal(each("--move", "tags.csv", "tags.csv heap --move"), "too few arguments")
    expect_refusal(
      "--missing shelf " + each("--move", "--complete", "tags.csv", "tags.csv heap shelf"),
      "--missing SHELF takes no other arguments",
    )
  })
}

test "--missing never sees half of a move" with scenarios {
  on_machine(() => {
    _ = shelve(["a.mp3,Bo,Arcs CD1,Rise,1/2"])
    add_batch(["b.mp3,Bo,Arcs CD2,Fall,1/1"])
    (first, second) = each(("--missing shelf", move_command), (move_command, "--missing shelf"))
    check_concurrent(first, second, busy: ["busy with another move"])
  })
}
