import cli
import io
import system
import ./export
import ./journal { Journal }
import ./mover
import ./preview
import ./record
import ./survey { Places }
import ./transfer

// Apart from locks, only the mover and the making of the shelf can change anything on the disk.
claim never uses files except [files.read, lock, lock_to_read, io.make_folders, mover.move_all]

// Works out which music files in the folder HEAP form albums, from the export of their tags in the
// file TAGS, and shows where they belong in the folder SHELF. All three are needed, except with
// --missing.
data Options {
  tags: cli.File?,
  heap: cli.File?,
  shelf: cli.File?,
  move: Bool,          // move the files, or finish a move that was interrupted
  complete: Bool,      // leave new albums in the heap until they miss no tracks
  missing: cli.File?,  // only list what the albums on this shelf still miss
}
  where missing is none or (tags is none and not move and not complete),
    "--missing SHELF takes no other arguments",
    missing is not none or shelf is not none, "too few arguments for TAGS HEAP SHELF: expected 3"

Options is cli.Cli {
  tags as "TAGS", heap as "HEAP", shelf as "SHELF", missing as "--missing SHELF"
}

fn Options.shelf_path(self) -> Path { @missing?.path() else operand(@shelf?.path()) }

fn operand(path: Path?) -> Path { path else panic("the options have all three operands") }

type Refusal = busy | other_heap(Text) | unfinished_move | no_record
type Unfinished { problems: List<Text> }

// Returns what to print, and the moves that it describes.
fn decide(rows: [export.Row], places: Places, only_complete: Bool) -> (Text, Journal)
    uses files.read {
  // The moves are those of the very plan that's described, or of the unfinished list that is.
  claim if succeeds {
    (any preview.describe(shown, at) returned text {
      text == result.0 and any transfer.list_for(listed, to) returned moves {
        identical(listed, shown) and to == at and moves == result.1.transfers
      }
    })
      or any preview.describe_unfinished(moves) returned text {
        text == result.0 and moves == result.1.transfers
      }
  }

  roots = survey.roots_of(places)
  recorded = record.load(places.shelf) else []
  if journal.load(places.shelf) is some(unfinished) {
    if unfinished.heap != roots.heap { fail Refusal.other_heap(unfinished.heap) }
    return (preview.describe_unfinished(unfinished.transfers), unfinished)
  }

  (plan, known) = survey.make_plan(rows, recorded, places, roots, only_complete)
  (
    preview.describe(plan, roots),
    Journal { heap: roots.heap, transfers: transfer.list_for(plan, roots), record: known },
  )
}

fn show(rows: [export.Row], places: Places, only_complete: Bool) uses files.read, Stdout {
  (description, moves) = decide(rows, places, only_complete)
  advice = if moves.transfers.is_empty() {
    "There's nothing to move."
  } else {
    "Nothing has moved yet. Add --move to go ahead."
  }

  io.write_stdout("{description}{advice}\n")
}

fn lock(folder: Path) -> io.Lock {
  io.Folder.open_to_edit(folder).lock(wait: 0s) catch io.Error { reason: :busy, .. } {
    fail Refusal.busy
  }
}

fn lock_to_read(folder: Path) -> io.Lock {
  io.Folder.open_to_read(folder).lock(wait: 0s, shared: true) catch io.Error { reason: :busy, .. } {
    fail Refusal.busy
  }
}

fn show_missing(shelf: Path) {
  claim never uses files except [files.read, lock_to_read]

  // In the middle of a move, renamed tracks would seem to have gone.
  _lock = lock_to_read(shelf)
  if journal.load(shelf) is not none { fail Refusal.unfinished_move }
  recorded = record.load(shelf) else fail Refusal.no_record
  io.write_stdout(preview.describe_missing(survey.remembered(recorded, shelf).albums))
}

fn move(rows: [export.Row], places: Places, only_complete: Bool) {
  claim before mover.move_all(made, _, _) {
    any decide returned decided {
      decided.1 == made and any io.write_stdout(shown) returned _ { shown == decided.0 }
    }
  }

  claim before mover.move_all(_, from, to) {
    identical(from, places.heap) and identical(to, places.shelf)
  }

  _heap_lock = lock(places.heap)
  io.make_folders(places.shelf) catch io.Error { reason: :exists, .. } {
    fail io.error(places.shelf, :not_folder)
  }

  _shelf_lock = if io.is_same_file(places.heap, places.shelf) {
    none
  } else {
    some(lock(places.shelf))
  }

  (description, moves) = decide(rows, places, only_complete)
  io.write_stdout(description)
  failures = mover.move_all(moves, places.heap, places.shelf) catch e { [e] }
  if not failures.is_empty() {
    fail Unfinished { problems: failures.map(e => e.unquoted()) }
  }

  io.write_stdout("Shelved {moves.transfers.size.with_noun("file", "files")}.\n")
}

fn run(options: Options) {
  claim if not options.move { move never called }
  claim never uses files except [files.read, lock_to_read, move]

  if options.missing is not none { return show_missing(options.shelf_path()) }

  places = Places {
    tags: operand(options.tags?.path()),
    heap: operand(options.heap?.path()),
    shelf: options.shelf_path(),
  }

  rows = export.parse(io.read(places.tags))
  if options.move {
    move(rows, places, options.complete)
  } else {
    show(rows, places, options.complete)
  }
}

fn report(exit_code: u8, message: Str) -> u8 {
  io.report(exit_code, "albums: {system.unquoted_line(message)}")
}

fn main() -> u8 {
  claim never uses files except [run]

  options = cli.read<Options>("albums") catch e { return cli.report(e) }
  give_up = "To give that up, delete {journal.path_in(options.shelf_path()).display()}"
  make_known = "export the shelf's tags, and sort it onto itself with --move"
  start_afresh =
    "To start afresh, delete {record.path_in(options.shelf_path()).display()}, {make_known}"
  run(options) catch failure {
    return match failure {
      export.Unreadable(e) => report(2, "{operand(options.tags?.path()).display()}: {e.reason}")
      io.Error(e) => report(2, e.unquoted())
      journal.Damaged(_) => report(2, "the list of an unfinished move is damaged. {give_up}")
      record.Damaged(_) => report(2, "the shelf's record is damaged. {start_afresh}")
      Refusal(:busy) => report(2, "the heap or the shelf is busy with another move")
      Refusal(:other_heap(heap)) =>
        report(2, "a move from {heap} has to be finished first. {give_up}")
      Refusal(:unfinished_move) => report(2, "a move has to be finished first. {give_up}")
      Refusal(:no_record) => report(2, "the shelf has no record. To make one, {make_known}")
      Unfinished(e) => {
        for problem in e.problems { _ = report(1, problem) }
        report(1, "run this again to finish the move. {give_up}")
      }
    }
  }

  0
}
