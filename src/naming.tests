import ./samples { rows }

fn release_of(lines: [Text]) -> Release {
  tracks = samples.tracks(lines)
  var release = Release.of(tracks[0])
  for track in tracks[1..] { release.absorb(Release.of(track)) }
  release
}

fn artist_of(credits: [Text]) -> Text {
  Label.of(
    release_of(List.filled_by(credits.size, at => "a.mp3|{credits[at]}|Tides|{at + 1}"))
  ).artist.text
}

fn names(lines: [Text]) -> List<Text> {
  release = release_of(lines)
  label = Label.of(release)
  [label.folder_name()] + release.in_order().map(track => label.stem_for(track))
}

test "an album is filed under its own artist, and not under a guest" {
  expect artist_of(["Ada feat. Bo", "Ada feat. Bo", "Ada"]) == "Ada"
  expect artist_of(["Ada & Bo", "Cy & Ada", "Ada & Di"]) == "Ada"
  expect artist_of(["Bo", "Ada", "Ada"]) == "Ada"
  expect artist_of(["Ada & Bo", "Ada and Bo", "Ada & Bo", "Ada"]) == "Ada & Bo"
  expect artist_of(["The Lraks", "larks", "The Larks", "The Larks"]) == "The Larks"
}

test "an album with no main artist is a compilation" {
  expect artist_of(["Ada", "Bo", "Cy"]) == "Various Artists"
  expect artist_of(["Ada", "Ada", "Bo", "Bo"]) == "Various Artists"
  expect artist_of(["", ""]) == "Unknown Artist"
  expect Label.of(release_of(["a.mp3|Ada|Tides|1|by=VA"])).is_compilation
  expect not Label.of(release_of(["a.mp3|Ada|Tides|1|compilation=1"])).is_compilation
}

test "names have the year, edition, disc and artist where those apply" {
  expect names(["a.mp3|Ada|Tides (Mono)|3|year=1999|title=Ebb"])
    == ["Tides (1999) [Mono]", "03 Ebb"]
  expect names(["a.mp3|Ada|Tides|3|disc=1/2|title=Ebb"]) == ["Tides", "1-03 Ebb"]
  expect names(["a.mp3|Ada|Tides|7|title=Ebb", "b.mp3|Ada|Tides|100", "Flow.mp3|Ada|Tides|"])
    == ["Tides", "007 Ebb", "100 b", "Flow"]
  expect names(rows("0# Band # - Song.mp3|Band #|Summer|#|year=199#", [1, 2]))
    == ["Summer", "01 Band 1 - Song", "02 Band 2 - Song"]
}

test "awkward names are made safe" {
  expect ["AC/DC", "..", "../x", "Who? Me: \"Yes\".", "con", "\u{1b}[2J"].map(
    text => safe_name(text)
  ) == ["AC-DC", "_", "-x", "Who Me - 'Yes'", "_con", "[2J"]
  expect safe_name("é".repeat(300)) == "é".repeat(100)
}

test "any text makes one visible name" (text: Text) {
  name = safe_name(text)
  expect 1 <= name.size <= 201
    and not name.starts_with(".")
    and not name.has('/')
    and not name.has_controls()
}
