import system { FakeDisk }

fn disk_with_song() -> FakeDisk {
  var disk = FakeDisk.new()
  disk.files["heap/a.mp3"] = copy "song".bytes
  disk
}

with Fs, Disk, FileInfo, FileControl = disk_with_song()

fn contents(path: Path) -> Text? {
  if io.exists(path) { io.read_text(path) } else { none }
}

const one_move = Transfer { from: "a.mp3", to: ["A/1.mp3"], keeps_original: false }

test "a file goes to each of its places, on the same disk or another, however often that's run" {
  io.make_folders("shelf")
  if each(false, true) { Fs.mount("shelf") }
  keeps_original = each(false, true)
  transfer = Transfer { from: "a.mp3", to: ["A/1.mp3", "B/1.mp3"], keeps_original }
  for _ in 0..2 {
    transfer.carry_out("heap", "shelf")
    expect contents("shelf/A/1.mp3") == "song" and contents("shelf/B/1.mp3") == "song"
    expect io.exists("heap/a.mp3") == keeps_original
  }
}

test "another file in the way is kept, and so is the original" {
  other = each("gong", "song and more", "")
  Fs.files["shelf/A/1.mp3"] = copy other.bytes
  expect one_move.carry_out("heap", "shelf") fails io.Error { reason: :exists, .. }
  expect contents("heap/a.mp3") == "song" and contents("shelf/A/1.mp3") == other
}

test "files that differ only in their last chunk aren't copies" {
  Fs.files["a"] = List.filled(chunk_bytes + 1, u8(0))
  Fs.files["b"] = List.filled(chunk_bytes, u8(0)) + [1]
  expect not is_copy("a", "b")
}

test "on a disk that ignores case, a file isn't taken for a copy of itself" {
  Fs.ignores_case = true
  Fs.files["heap/a/1.mp3"] = copy "only".bytes
  keeps_original = each(false, true)
  Transfer { from: "a/1.mp3", to: ["A/1.MP3"], keeps_original }.carry_out("heap", "heap")
  expect contents("heap/a/1.mp3") == "only"
}

test "a second name for the file finishes the move, but a symbolic link to it doesn't" {
  io.make_folders("shelf/A")
  if each(true, false) {
    file_details.make_hard_link("heap/a.mp3", "shelf/A/1.mp3")
    one_move.carry_out("heap", "shelf")
    expect contents("heap/a.mp3") is none and contents("shelf/A/1.mp3") == "song"
  } else {
    file_details.make_symlink("../../heap/a.mp3", "shelf/A/1.mp3")
    expect one_move.carry_out("heap", "shelf") fails io.Error { .. }
    expect contents("heap/a.mp3") == "song"
  }
}

test "a file that has vanished is reported, and a path can't lead out" {
  expect Transfer { ..one_move, from: "b.mp3" }.carry_out("heap", "shelf") fails io.Error {
    reason: :missing,
    ..,
  }

  expect Transfer { ..one_move, to: ["../x/a"] }.carry_out("heap", "shelf") fails io.Error {
    reason: :invalid,
    ..,
  }
}

test "a part of a copy that an interrupted run left is replaced" {
  Fs.files["shelf/A/.albums-unfinished.copy"] = copy "so".bytes
  Fs.mount("shelf")
  one_move.carry_out("heap", "shelf")
  expect io.list_names("shelf/A") == ["1.mp3"] and contents("shelf/A/1.mp3") == "song"
}
