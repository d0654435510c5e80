import server/scenarios { read_file, run_command, write_file }
import ./export { Row }
import ./main { on_machine }
import ./samples
import ./scenes { add_batch, contents, delete_file, move_command, remembered, set_mode, shelve }

fn expect_remembered(track: Track) {
  path = "Ada/Tides/a.mp3"
  saved = json.encode(Record { tracks: [Entry.of(track, path)] })
  expect json.decode_saved<Record>(saved).tracks.map(entry => entry.track())
    == [Track { ..track, path: "/{path}", home: "/Ada/Tides", format: "mp3" }]
}

test "all that's known of a track is read back from the record" (row: Row) {
  expect_remembered(Track.read(row))
}

test "so are guests, positions, editions and bonus discs" {
  line = each(
    "a.mp3|The Larks & Bo feat. Cy|Tides (Deluxe, Bonus CD)|B2/9|disc=2/3|year=1999|by=VA",
    "203 Ebb.mp3||Tides (2009 Remaster)||compilation=1",
  )
  expect_remembered(samples.tracks([line])[0])
}

test "each move adds to the record, and forgets the files that have gone" with scenarios {
  on_machine(() => {
    _ = shelve(["a.mp3,Ada,Tides,Ebb,1", "b.mp3,Ada,Tides,Flow,2"])
    delete_file("shelf/Ada/Tides/01 Ebb.mp3")
    _ = shelve(["c.mp3,Bo,Arcs,Rise,1"])
    expect remembered() == ["Ada/Tides/02 Flow.mp3", "Bo/Arcs/01 Rise.mp3"]
  })
}

test "sorting an old shelf onto itself makes it known, and never lists the record" with scenarios {
  (first, second) = ("Ada/Tides/01 Ebb.mp3", "Ada/Tides/02 Flow.mp3")
  on_machine(() => {
    rows: List<Text> = ["{first},Ada,Tides,Ebb,1", "{second},Ada,Tides,Flow,2"]
    shown = shelve(rows, shelf: "heap")
    expect shown.ends_with("Shelved 0 files.\n") and remembered("heap") == [first, second]
    expect shelve(rows, shelf: "heap") == shown

    // A track that the export leaves out stays remembered, and one that's retagged is followed.
    _ = shelve(rows[..1], shelf: "heap")
    expect remembered("heap") == [first, second]
    _ = shelve(["{first},Bo,Arcs,Rise,1"], shelf: "heap")
    expect remembered("heap") == [second, "Bo/Arcs/01 Rise.mp3"]
  })
}

test "a damaged record stops the run, until it's deleted" with scenarios {
  on_machine(() => {
    _ = shelve(["a.mp3,Ada,Tides,Ebb,1", "b.mp3,Ada,Tides,Flow,2"])
    path = "shelf/{file_name}"
    good = read_file(path) else panic("expected a record")
    write_file(
      path,
      each(
        "",
        "\{}",
        good[..good.size / 2],
        good.replace(`"number":2`, `"number":1`),
        good.replace("02 Flow", "01 Ebb"),
        good.replace("Ada/Tides/", ""),
        good.replace_first(`"edition":""`, `"edition":"Mono"`),
      ),
    )
    add_batch(["c.mp3,Bo,Arcs,Rise,1"])
    before = contents()
    refused = run_command(each(move_command, "tags.csv heap shelf", "--missing shelf"))
    expect refused.exit_code == 2 and refused.stdout == "" and contents() == before
    expect refused.stderr.contains("To start afresh, delete {path}")

    delete_file(path)
    expect run_command(move_command).exit_code == 0 and remembered() == ["Bo/Arcs/01 Rise.mp3"]
  })
}

test "a track that the disk spells another way is remembered, and isn't renamed" with scenarios {
  on_machine(() => {
    _ = shelve(["a.mp3,Ada,Tides,Mar\u{e9}e,1"])
    respelled = each("Ada/Tides/01 Mare\u{301}e.mp3", "Ada/Tides/01 MAR\u{c9}E.MP3")
    delete_file("shelf/Ada/Tides/01 Mar\u{e9}e.mp3")
    write_file("shelf/{respelled}", "a.mp3")
    expect shelve(["b.mp3,Ada,Tides,Flow,2"]).ends_with("Shelved 1 file.\n")
    expect remembered() == [respelled, "Ada/Tides/02 Flow.mp3"]
  })
}

test "an album isn't forgotten while its folder can't be read" with scenarios {
  on_machine(() => {
    _ = shelve(["a.mp3,Ada,Tides,Ebb,1"])
    closed: Path = if each(false, true) { "shelf/Ada" } else { "shelf/Ada/Tides" }
    set_mode(closed, 0)
    _ = shelve(["b.mp3,Bo,Arcs,Rise,1"])
    set_mode(closed, 0o755)
    expect shelve(["c.mp3,Ada,Tides,Flow,2"]).starts_with("Ada/Tides/  (album, 2 tracks, 1 new)")
  })
}
