import cli
import io
import system
import ./export

// Counts the files in an export of their tags.
data Options { tags: cli.File }

Options is cli.Cli { tags as "TAGS" }

fn run(options: Options) {
  rows = export.parse(io.read(options.tags.path()))
  io.write_stdout("{rows.size.with_noun("file", "files")}\n")
}

fn report(exit_code: u8, message: Str) -> u8 {
  io.report(exit_code, "albums: {system.unquoted_line(message)}")
}

fn main() -> u8 {
  options = cli.read<Options>("albums") catch e { return cli.report(e) }
  run(options) catch failure {
    return match failure {
      export.Unreadable(e) => report(2, "{options.tags.text()}: {e.reason}")
      io.Error(e) => report(2, e.unquoted())
    }
  }

  0
}
