// These tests run the real main on a simulated machine.
import server/scenarios { CommandResult, run_command, write_file }

test "an export is read, or refused with the reason" with scenarios {
  scenarios.run(main, autostart: false, () => {
    write_file("tags.csv", "path,album\na.mp3,X\n")
    write_file("bad.csv", "")
    expect run_command("tags.csv") == CommandResult { stdout: "1 file\n" }
    expect run_command("bad.csv")
      == CommandResult { exit_code: 2, stderr: "albums: bad.csv: it's empty\n" }
  })
}
