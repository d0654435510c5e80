// These tests run the real main on a simulated machine.
import server/scenarios { CommandResult, run_command, write_file }

const tags = """
  path,artist,album,title,track,year
  x/one.mp3,Ada,Tides,Ebb,1/3,1999
  three.mp3,Ada feat. Bo,tides,Flow,3/3,1999
  gone.mp3,Ada,Tides,Slack,2/3,1999
  loose.mp3,Cy,,Sketch,,
  """

// Each file holds its own path, so that it can be recognized wherever it goes.
fn with_heap(export_text: Str, paths: [Text], scene: fn()) {
  scenarios.run(main, autostart: false, () => {
    write_file("tags.csv", export_text)
    for path in paths { write_file("heap/{path}", path) }
    scene()
  })
}

test "the preview shows the shelves, what's missing and what stays" with scenarios {
  with_heap(tags, ["x/one.mp3", "three.mp3", "loose.mp3", "rip\u{1b}.log"], () => {
    expected = """
      Ada/Tides (1999)/  (album, 2 tracks)
        01 Ebb.mp3   <- x/one.mp3
        03 Flow.mp3  <- three.mp3
        MISSING track 2

      Staying where they are:
        loose.mp3: nothing says which album it's from
        rip\u{fffd}.log: it isn't music, a picture or lyrics

      In the export, but not in the heap:
        gone.mp3 (line 4)

      2 tracks in 1 release. 1 release is incomplete.

      """
    expect run_command("tags.csv heap shelf") == CommandResult { stdout: expected }
  })
}

test "input that can't be used is refused with the reason" with scenarios {
  with_heap(tags, ["x/one.mp3"], () => {
    write_file("bad.csv", "")
    (arguments, message) = each(
      ("bad.csv heap shelf", "bad.csv: it's empty"),
      ("none.csv heap shelf", "none.csv: no such file or folder"),
      ("tags.csv none shelf", "none: no such file or folder"),
      ("tags.csv bad.csv shelf", "bad.csv: it isn't a folder"),
      ("tags.csv heap bad.csv", "bad.csv: it isn't a folder"),
    )
    expect run_command(arguments) == CommandResult { exit_code: 2, stderr: "albums: {message}\n" }
  })
}
