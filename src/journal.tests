// A move that fails or is interrupted is finished by running it again.
import server/scenarios { CommandResult, main_host, power_loss, read_file, run_command, write_file }
import ./main { on_machine }
import ./scenes {
  add_batch, delete_file, expect_missing, expect_refusal, move_command, shelve, tree, two_copies,
  two_copies_heap, two_copies_shelved, with_heap,
}

test "a file that can't be moved is reported, and joins its album on the next run" with scenarios {
  with_heap(two_copies, two_copies_heap, () => {
    main_host().edit_disk(disk => { disk.denied = ["shelf/Ada/Tides/02 Flow.flac"] })
    failed = run_command(move_command)
    expect failed.exit_code == 1
    expect failed.stderr.ends_with(
      "run this again to finish the move. To give that up, delete shelf/.albums-unfinished.json\n"
    )
    expect tree().has("heap/b.flac = b.flac")
      and tree().has("shelf/Ada/Tides/01 Ebb.flac = x/a.flac")

    expect run_command("tags.csv heap shelf").stdout
      .starts_with("An earlier move has to be finished first.")
    write_file("other/b.flac", "another heap")
    refused = run_command("tags.csv other shelf --move")
    expect refused.exit_code == 2 and refused.stderr.contains("/heap has to be finished first")

    main_host().edit_disk(disk => disk.denied.clear())
    expect run_command(move_command).exit_code == 0
    expect tree() == two_copies_shelved
  })
}

test "nothing moves while the list of an unfinished move is damaged" with scenarios {
  with_heap(two_copies, two_copies_heap, () => {
    write_file("shelf/.albums-unfinished.json", "[")
    before = tree()
    expect run_command(move_command).exit_code == 2 and tree() == before
  })
}

test "a move that an older program began is finished" with scenarios {
  with_heap(two_copies, two_copies_heap, () => {
    main_host().edit_disk(disk => { disk.denied = ["shelf/Ada/Tides/02 Flow.flac"] })
    expect run_command(move_command).exit_code == 1
    list = read_file("shelf/.albums-unfinished.json") else panic("expected a list")
    write_file("shelf/.albums-unfinished.json", list.cut_text(`,"record":`).0 + "}")
    delete_file("shelf/{record.file_name}")

    main_host().edit_disk(disk => disk.denied.clear())
    expect run_command(move_command).exit_code == 0 and tree() == two_copies_shelved
    expect read_file("shelf/{record.file_name}") is none
  })
}

test "an unfinished move shows what it renames, and --missing waits for it" with scenarios {
  on_machine(() => {
    _ = shelve(["a.mp3,Bo,Arcs CD1,Rise,1"])
    add_batch(["b.mp3,Bo,Arcs CD2,Fall,1"])
    main_host().edit_disk(disk => { disk.denied = ["shelf/Bo/Arcs/1-01 Rise.mp3"] })
    expect run_command(move_command).exit_code == 1
    expect_refusal("--missing shelf", "a move has to be finished first")

    main_host().edit_disk(disk => disk.denied.clear())
    stdout = """
      An earlier move has to be finished first. Some of its files may have moved already:
        Bo/Arcs/1-01 Rise.mp3  (was 01 Rise.mp3)
        Bo/Arcs/2-01 Fall.mp3  <- b.mp3
      Shelved 2 files.

      """
    expect run_command(move_command) == CommandResult { stdout }
    expect_missing("2 tracks in 1 release. 0 releases are incomplete.\n")
  })
}

test "after a kill, a power cut or a disk error, running it again finishes the move"
    with scenarios {
  set_time_limit(300s)
  with_heap(two_copies, two_copies_heap, () => {
    main_host().edit_disk(disk => { disk.folders["shelf"] = true })
    if each(false, true) { main_host().edit_disk(disk => disk.mount("shelf")) }
    simulate(() => { _ = run_command(move_command) })

    expect run_command(move_command).exit_code == 0
    power_loss()
    expect tree() == two_copies_shelved
  })
}

test "an interrupted move within one folder is finished too, and keeps what was in place"
    with scenarios {
  set_time_limit(300s)
  export_text = """
    path,artist,album,title,track
    Ada/Tides/01 Ebb.flac,Ada,Tides,Ebb,1
    Ada/Tides/02 Ebb.flac,Ada,Tides,Ebb,3
    b.flac,Ada,Tides,Ebb,2
    """
  paths: List<Text> = ["Ada/Tides/01 Ebb.flac", "Ada/Tides/02 Ebb.flac", "b.flac", "b.lrc"]
  with_heap(export_text, paths, () => {
    simulate(() => { _ = run_command("tags.csv heap heap --move") })

    // The export is out of date once the move has ended, and a further run has to be harmless.
    expect run_command("tags.csv heap heap --move").exit_code == 0
    power_loss()
    expect tree() == [
      "heap/Ada/Tides/01 Ebb.flac = Ada/Tides/01 Ebb.fla",
      "heap/Ada/Tides/02 Ebb (2).flac = b.flac",
      "heap/Ada/Tides/02 Ebb (2).lrc = b.lrc",
      "heap/Ada/Tides/03 Ebb.flac = Ada/Tides/02 Ebb.fla",
    ]
  })
}

test "an interrupted batch leaves the same shelf and record as one that wasn't" with scenarios {
  set_time_limit(300s)
  on_machine(() => {
    for shelf in ["calm", "shelf"] { _ = shelve(["a.mp3,Bo,Arcs CD1,Rise,1"], ["a.lrc"], shelf) }
    second: List<Text> = ["b.mp3,Bo,Arcs CD2,Fall,1"]
    _ = shelve(second, [], "calm")
    add_batch(second)
    simulate(() => { _ = run_command(move_command) })

    expect run_command(move_command).exit_code == 0
    power_loss()
    expect tree() == [
      "shelf/Bo/Arcs/1-01 Rise.lrc = a.lrc",
      "shelf/Bo/Arcs/1-01 Rise.mp3 = a.mp3",
      "shelf/Bo/Arcs/2-01 Fall.mp3 = b.mp3",
    ]
    expect read_file("shelf/{record.file_name}") == read_file("calm/{record.file_name}")
  })
}
