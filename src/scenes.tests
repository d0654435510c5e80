// Helpers for the tests that run the real main on a simulated machine.
import file_details
import json
import server/scenarios { CommandResult, main_host, read_file, run_command, write_file }
import ./main { on_machine }
import ./record

// Every test's heap is laid out here. It writes the export, and any of the files that aren't there
// yet. Each holds its own path, so that it can be recognized wherever it goes.
fn lay_out(export_text: Str, paths: [Text], heap: Str = "heap") {
  write_file("tags.csv", export_text)
  for path in paths {
    if read_file("{heap}/{path}") is none { write_file("{heap}/{path}", path) }
  }
}

fn paths_in(export_text: Str) -> List<Text> {
  export_text.lines()[1..].map(line => copy line.cut(',').0)
}

// Starts with just these files in the heap, whichever the export has rows for.
pub fn with_heap(export_text: Str, paths: [Text], scene: fn()) {
  on_machine(() => {
    lay_out(export_text, paths)
    scene()
  })
}

// The batch has a file for each of the rows, and the `others`.
pub fn add_batch(rows: [Text], others: [Text] = []) {
  export_text = "path,artist,album,title,track,year\n{rows.join("\n")}"
  lay_out(export_text, paths_in(export_text) + others)
}

// Runs a batch that has its own header, and a folder of its own.
pub fn expect_batch(heap: Str, flags: Str, export_text: Str, others: [Text], stdout: Str) {
  lay_out(export_text, paths_in(export_text) + others, heap)
  expect run_command("tags.csv {heap} shelf{flags}") == CommandResult { stdout }
}

// Previews one batch on a new machine.
pub fn expect_preview(export_text: Str, expected: Str, others: [Text] = []) {
  stdout = "{expected}\nNothing has moved yet. Add --move to go ahead.\n"
  on_machine(() => expect_batch("heap", "", export_text, others, stdout))
}

pub const move_command = "tags.csv heap shelf --move"

// A heap in which two copies of an album share a lyrics file, and the shelf that it makes.
pub const two_copies = """
  path,artist,album,title,track
  x/a.flac,Ada,Tides,Ebb,1
  x/a.mp3,Ada,Tides,Ebb,1
  b.flac,Ada,Tides,Flow,2
  """
pub const two_copies_heap: List<Text> = ["x/a.flac", "x/a.mp3", "x/a.lrc", "b.flac"]

pub const two_copies_shelved: List<Text> = [
  "shelf/Ada/Tides [MP3]/01 Ebb.lrc = x/a.lrc",
  "shelf/Ada/Tides [MP3]/01 Ebb.mp3 = x/a.mp3",
  "shelf/Ada/Tides/01 Ebb.flac = x/a.flac",
  "shelf/Ada/Tides/01 Ebb.lrc = x/a.lrc",
  "shelf/Ada/Tides/02 Flow.flac = b.flac",
]

// Moves a batch, and returns what was printed.
pub fn shelve(rows: [Text], others: [Text] = [], shelf: Str = "shelf") -> Text {
  add_batch(rows, others)
  moved = run_command("tags.csv heap {shelf} --move")
  expect moved.stderr == "" and moved.exit_code == 0
  moved.stdout
}

pub fn expect_missing(stdout: Str) {
  before = contents()
  expect run_command("--missing shelf") == CommandResult { stdout }
  expect contents() == before
}

pub fn expect_refusal(command: Str, reason: Str) {
  before = contents()
  refused = run_command(command)
  expect refused.exit_code == 2 and refused.stdout == "" and refused.stderr.contains(reason)
  expect contents() == before
}

pub fn contents() -> Map<Text, List<u8>> { main_host().edit_disk(disk => copy disk.files) }

// Lists the files in the heap and on the shelf but for its record, each with its first path.
pub fn tree() -> List<Text> {
  main_host().edit_disk(disk => {
    disk.files
      .filter_map((path, bytes) => {
        is_listed = (path.starts_with("heap/") or path.starts_with("shelf/"))
          and not path.ends_with(record.file_name)
        if is_listed { "{path} = {bytes.first_items(20).utf8_lossy()}" } else { none }
      })
      .sorted()
  })
}

pub fn remembered(shelf: Str = "shelf") -> List<Text> {
  saved = read_file("{shelf}/{record.file_name}") else panic("expected a record")
  json.decode<record.Record>(saved).tracks.map(entry => entry.path)
}

pub fn delete_file(path: Str) {
  expect main_host().edit_disk(disk => disk.files.swap_remove(path)) is not none
}

pub fn set_mode(path: Path, mode: u16) {
  main_host().edit_disk(disk => {
    with Fs, Disk, FileInfo, FileControl = edit disk { file_details.chmod(path, mode) }
  })
}

// Returns the files that there would be if a preview's words came true.
pub fn as_promised(shown: Str, shelf: Str, before: Map<Text, List<u8>>) -> Map<Text, List<u8>> {
  var folder = "", after = copy before, in_place = List<Text>()
  for line in shown.lines() {
    if line.cut_text("/  (") is (name, some(_)) { folder = "{shelf}/{name}" }
    if line.strip_suffix("(in place)") is some(name) { in_place.push("{folder}/{name.trim()}") }
    (name, from) = if line.cut_text("  (was ") is (new_name, some(old_name)) {
      (new_name, "{folder}/{old_name.trim_suffix(")")}")
    } else {
      (new_name, some(origin)) = line.cut_text("  <- ") else continue
      (new_name, "heap/{origin.trim_suffix(" (copied)")}")
    }

    to = "{folder}/{name.trim()}"
    expect not before.has(to) and not after.has(to)
    after[to] = before[from]
    if not line.ends_with(" (copied)") { _ = after.swap_remove(from) }
  }

  for path in in_place { after[path] = before[path] }

  // Every move also leaves a record, which the preview doesn't mention.
  after["{shelf}/{record.file_name}"] = contents()["{shelf}/{record.file_name}"]
  after
}

// Generated heaps draw on few values, so that their files often compete.
pub type Pick = Int where 0 <= it <= 2
