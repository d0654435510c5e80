// A move does what its preview showed, and running it again changes nothing.
import server/scenarios { CommandResult, main_host, run_command, write_file }
import ./main { on_machine }
import ./scenes {
  Pick, add_batch, as_promised, contents, move_command, shelve, tree, two_copies, two_copies_heap,
  two_copies_shelved, with_heap,
}

test "the move does what the preview showed, and a second one does nothing" with scenarios {
  with_heap(two_copies, two_copies_heap, () => {
    before = tree()
    shown = run_command("tags.csv heap shelf").stdout
    expect tree() == before

    expected = shown.replace("Nothing has moved yet. Add --move to go ahead.", "Shelved 4 files.")
    expect run_command(move_command) == CommandResult { stdout: expected }
    expect tree() == two_copies_shelved
    expect not main_host().edit_disk(disk => disk.is_folder("heap/x"))

    expect run_command(move_command).stdout.ends_with("Shelved 0 files.\n")
    expect tree() == two_copies_shelved
  })
}

// Some of these are the very names that the plan wants.
const folders: List<Text> = ["x", "Ada/Tides", "in/Ada/Tides"]
const names: List<Text> = ["01 Ebb", "02 Ebb", "a"]
const albums: List<Text> = ["Tides", "Tides (Mono)", ""]

data Loose {
  folder: Pick,
  name: Pick,
  album: Pick,
  number: Pick,
  has_lyrics: Bool,
  has_cover: Bool,
}

type LooseFiles = List<Loose> where it.size <= 5

test "any move does just what its preview showed, wherever the shelf is" (
  drawn: LooseFiles,
  shelf_at: Pick,
  has_shelved_lyrics: Bool,
) with scenarios {
  var export_text = "path,artist,album,title,track\n", paths = Set<Text>()
  for file in drawn {
    stem = "{folders[file.folder]}/{names[file.name]}"
    export_text.add("{stem}.mp3,Ada,{albums[file.album]},Ebb,{file.number}\n")
    paths.add("{stem}.mp3")
    if file.has_lyrics { paths.add("{stem}.lrc") }
    if file.has_cover { paths.add("{folders[file.folder]}/cover.jpg") }
  }

  shelf = ["shelf", "heap", "heap/in"][shelf_at]
  with_heap(export_text, paths.keys() + ["rip.log"], () => {
    if has_shelved_lyrics { write_file("{shelf}/Ada/Tides/01 Ebb.lrc", "shelved") }
    before = contents()
    shown = run_command("tags.csv heap {shelf}").stdout
    expect contents() == before

    expect run_command("tags.csv heap {shelf} --move").exit_code == 0
    expect contents() == as_promised(shown, shelf, before)
  })
}

test "whatever is in its way on the shelf, a track ends up where the preview says, and in sight"
    with scenarios {
  obstacle = each(".ada", "#Ada", "@Ada", "$ADA", "Ada", "Ada/Tides", "Ada/Tides/01 Ebb.mp3")
  kind = each("file", "empty folder", "folder")
  with_heap("path,artist,album,title,track\na.mp3,Ada,Tides,Ebb,1", ["a.mp3"], () => {
    match kind {
      "file" => write_file("shelf/{obstacle}", "in the way")
      "folder" => write_file("shelf/{obstacle}/old.txt", "in the way")
      else => main_host().edit_disk(disk => { disk.folders["shelf/{obstacle}"] = true })
    }

    before = contents()
    shown = run_command("tags.csv heap shelf").stdout
    expect shown.starts_with("Ada")
    expect run_command(move_command).exit_code == 0
    expect contents() == as_promised(shown, "shelf", before)
  })
}

test "running a finished move again doesn't take a track out of its compilation" with scenarios {
  folder = "Various Artists/Summer"
  export_text = """
    path,artist,album,title,track
    {folder}/01 Ada - Ebb.mp3,Ada,Summer,Ebb,1
    {folder}/b.mp3,Bo,Summer,Flow,2
    {folder}/c.mp3,Cy,Summer,Slack,3
    """
  with_heap(export_text, ["{folder}/01 Ada - Ebb.mp3", "{folder}/b.mp3", "{folder}/c.mp3"], () => {
    expect run_command("tags.csv heap heap --move").stdout.ends_with("Shelved 2 files.\n")
    expect run_command("tags.csv heap heap --move").stdout.ends_with("Shelved 0 files.\n")
  })
}

test "whichever tracks were in place, running a finished move again changes nothing" (
  are_in_place: [Bool; 4],
  is_compilation: Bool,
  is_set: Bool,
  has_year: [Bool; 4],
  is_shelf_inside: Bool,
) with scenarios {
  top = if is_shelf_inside { "in/" } else { "" }
  artist_folder = if is_compilation { "Various Artists" } else { "Ada" }
  folder = "{top}{artist_folder}/Tides{if has_year.has(true) { " (1999)" } else { "" }}"
  var export_text = "path,artist,album,title,track,disc,year\n", paths = List<Text>()
  for at, is_in_place in are_in_place {
    (disc, number) = if is_set { (at / 2 + 1, at % 2 + 1) } else { (1, at + 1) }
    artist = if is_compilation { "Band {at}" } else { "Ada" }
    prefix = if is_set { "{disc}-0{number}" } else { "0{number}" }
    stem = if is_compilation { "{prefix} {artist} - Ebb" } else { "{prefix} Ebb" }
    path = "{folder}/{if is_in_place { stem } else { "old {at}" }}.mp3"
    paths.push(path)
    export_text.add(
      "{path},{artist},Tides,Ebb,{number},{disc},{if has_year[at] { "1999" } else { "" }}\n"
    )
  }

  command = "tags.csv heap {if is_shelf_inside { "heap/in" } else { "heap" }} --move"
  with_heap(export_text, paths + ["{folder}/cover.jpg"], () => {
    expect run_command(command).stdout.contains("4 tracks in 1 release.")
    after_first = contents()
    expect run_command(command).exit_code == 0
    expect contents() == after_first
  })
}

test "running a finished move again leaves in place a track whose title has its year"
    with scenarios {
  on_machine(() => {
    rows: List<Text> = [
      "Ada/Tides (1999)/01 Ebb.mp3,Bo,Tides (1999),Ebb,1,1999",
      "b.mp3,Ada,Tides,Flow,2,1999",
      "c.mp3,Ada,Tides,Calm,3,1999",
    ]
    expect shelve(rows, shelf: "heap").ends_with("Shelved 2 files.\n")
    expect run_command("tags.csv heap heap --move").stdout.ends_with("Shelved 0 files.\n")
  })
}

test "an empty folder on the shelf doesn't block the move" with scenarios {
  on_machine(() => {
    add_batch(["x/one.mp3,Ada,Tides,Ebb,1/3,1999"])
    main_host().edit_disk(disk => { disk.folders["shelf/Ada/Tides (1999)/01 Ebb.mp3"] = true })
    expect run_command(move_command).exit_code == 0
    expect tree() == ["shelf/Ada/Tides (1999)/01 Ebb (2).mp3 = x/one.mp3"]
  })
}
