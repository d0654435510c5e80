// A file that changes while it's being moved never leaves part of itself on the shelf.
import sim
import server/scenarios { CommandResult, main_host, read_file, run_command, write_file }
import ./main { on_machine }
import ./scenes { add_batch, contents, delete_file, move_command, shelve, tree }

// Calls `change` just before a move's nth file operation, if it has that many.
fn move_with_pause(operation: Int, change: concurrent fn() -> Bool) -> (CommandResult, Bool?) {
  sim.pause_at_file_operation(operation, 1m, () => run_command(move_command), _ => change())
}

// Whether the shelf has the bytes that a file began with, under a hidden name.
fn is_being_copied(path: Str) -> Bool {
  tree().any(line => line.contains("/.") and line.ends_with(" = {path}"))
}

test "a track that grows while it's copied isn't shelved until it has stopped" with scenarios {
  on_machine(() => {
    _ = shelve(["a.mp3,Bo,Tides,Ebb,1/2"])
    add_batch(["b.mp3,Bo,Tides,Flow,2/2"])
    main_host().edit_disk(disk => disk.mount("shelf"))
    (moved, some(true)) = move_with_pause(each(1..=100), () => {
      is_due = is_being_copied("b.mp3")
      if is_due { write_file("heap/b.mp3", "b.mp3, whole") }
      is_due
    }) else return

    ebb = "shelf/Bo/Tides/01 Ebb.mp3 = a.mp3"
    expect tree().filter(line => not line.contains(".json")) == ["heap/b.mp3 = b.mp3, whole", ebb]
    expect moved.exit_code == 1 and moved.stderr.starts_with("albums: heap/b.mp3: it has changed")

    is_given_up = each(false, true)
    if is_given_up {
      delete_file("shelf/.albums-unfinished.json")
      expect run_command("--missing shelf").stdout.contains("MISSING track 2")
    }

    expect run_command(move_command).exit_code == 0
    expect tree() == [ebb, "shelf/Bo/Tides/02 Flow.mp3 = b.mp3, whole"]
  })
}

test "whenever and however a file changes during a move, each of its places gets all of it"
    with scenarios {
  set_time_limit(300s)
  (changed, is_other_disk) = (each("x/a.lrc, whole", "x/a", "X/A.LRC"), each(false, true))
  on_machine(() => {
    main_host().edit_disk(disk => { disk.folders["shelf"] = true })
    if is_other_disk { main_host().edit_disk(disk => disk.mount("shelf")) }

    (ogg, mp3) = ("shelf/Ada/Tides [OGG]/01 Ebb", "shelf/Ada/Tides/01 Ebb")
    tracks: List<Text> = ["{ogg}.ogg = x/a.ogg", "{mp3}.mp3 = x/a.mp3"]
    var noticed = List<Bool>()
    loop {
      for path in contents().keys() { delete_file(path) }
      add_batch(["x/a.mp3,Ada,Tides,Ebb,1", "x/a.ogg,Ada,Tides,Ebb,1"], ["x/a.lrc"])
      (moved, some(true)) = move_with_pause(noticed.size + 1, () => {
        is_in_heap = read_file("heap/x/a.lrc") is not none
        if is_in_heap { write_file("heap/x/a.lrc", changed) }
        is_in_heap
      }) else break

      if moved.exit_code != 0 {
        expect moved.exit_code == 1
          and moved.stderr.starts_with("albums: heap/x/a.lrc: it has changed")
        expect tree().filter(line => not line.contains(".json"))
          == ["heap/x/a.lrc = {changed}"] + tracks
        expect run_command(move_command).exit_code == 0
      }

      noticed.push(tree() == (tracks + ["{ogg}.lrc = {changed}", "{mp3}.lrc = {changed}"]).sorted())
    }

    // No program can notice a change during the very call that removes or renames the original.
    operations_in_call = if is_other_disk { 2 } else { 7 }
    expect noticed.size > 50 and noticed.find(false) == noticed.size - operations_in_call
  })
}
