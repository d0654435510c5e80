import ./export { Row }
import ./samples

fn expect_remembered(track: Track) {
  path = "Ada/Tides/a.mp3"
  saved = json.encode(Record { tracks: [Entry.of(track, path)] })
  expect json.decode_saved<Record>(saved).tracks.map(entry => entry.track())
    == [Track { ..track, path: "/{path}", home: "/Ada/Tides", format: "mp3" }]
}

test "all that's known of a track is read back from the record" (row: Row) {
  expect_remembered(Track.read(row))
}

test "so are guests, positions, editions and bonus discs" {
  line = each(
    "a.mp3|The Larks & Bo feat. Cy|Tides (Deluxe, Bonus CD)|B2/9|disc=2/3|year=1999|by=VA",
    "203 Ebb.mp3||Tides (2009 Remaster)||compilation=1",
  )
  expect_remembered(samples.tracks([line])[0])
}
