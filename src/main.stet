import cli
import io
import system
import ./export
import ./preview
import ./survey { Places }

// Works out which music files in the folder HEAP form albums, from the export of their tags in the
// file TAGS, and shows where they belong in the folder SHELF.
data Options { tags: cli.File, heap: cli.File, shelf: cli.File }

Options is cli.Cli { tags as "TAGS", heap as "HEAP", shelf as "SHELF" }

fn run(options: Options) {
  places = Places {
    tags: options.tags.path(),
    heap: options.heap.path(),
    shelf: options.shelf.path(),
  }

  roots = survey.roots_of(places)
  io.write_stdout(preview.describe(survey.make_plan(places, roots), roots))
}

fn report(exit_code: u8, message: Str) -> u8 {
  io.report(exit_code, "albums: {system.unquoted_line(message)}")
}

fn main() -> u8 {
  options = cli.read<Options>("albums") catch e { return cli.report(e) }
  run(options) catch failure {
    return match failure {
      export.Unreadable(e) => report(2, "{options.tags.text()}: {e.reason}")
      io.Error(e) => report(2, e.unquoted())
    }
  }

  0
}
