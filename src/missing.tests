import ./samples

// Each entry is a track tag, and then any other tags.
fn lacks(entries: [Text]) -> Text {
  tracks = samples.tracks(entries.map(entry => "a.mp3|Ada|Tides|{entry}"))
  var release = Release.of(tracks[0])
  for track in tracks[1..] { release.absorb(Release.of(track)) }
  Missing.of(release.in_order()).phrases(disc_count(release) > 1).join("; ")
}

test "gaps are found up to the total, or else up to the highest number" {
  expect lacks(["1/2", "2/2"]) == ""
  expect lacks(["1", "3"]) == "track 2"
  expect lacks(["5/9", "2/9", "6"]) == "tracks 1, 3-4, 7-9"
  expect lacks(["|title=Ebb"]) == ""
}

test "most tags decide the total, and a tie goes to the larger" {
  expect lacks(["1/3", "2/13", "3/3"]) == ""
  expect lacks(["1/2", "2/3"]) == "track 3"
  expect lacks(["1", "2/5", "3"]) == "tracks 4-5"
}

test "each disc has its own total, and whole discs may be missing" {
  expect lacks(["1/2|disc=1/4", "2/3|disc=3/4"]) == "disc 1 track 2; disc 3 tracks 1, 3; discs 2, 4"
}

test "a set that's numbered straight through lacks only its real gaps" {
  expect lacks(["1/4|disc=1", "2/4|disc=1", "3/4|disc=2", "4/4|disc=2"]) == ""
  expect lacks(["1/7|disc=1", "3/7|disc=1", "4/7|disc=2", "6/7|disc=2"])
    == "disc 1 track 2; disc 2 tracks 5, 7"
  expect lacks(["1/2|disc=1", "2/2|disc=1", "3/4|disc=2", "4/4|disc=2"]) == "disc 2 tracks 1-2"
}

test "numbers can't run straight on past a missing disc" {
  expect lacks(["1|disc=1", "2|disc=3"]) == "disc 3 track 1; disc 2"
}

test "a disc with no numbers isn't part of a series" {
  expect lacks(["|disc=1|title=Ebb", "2|disc=2"]) == "disc 2 track 1"
  expect lacks(["2|disc=1", "|disc=2|title=Ebb"]) == "disc 1 track 1"
}

test "a huge number is one run" {
  expect lacks(["9223372036854775807"]) == "tracks 1-9223372036854775806"
}

test "a title such as Disc 1 of 2 shows that a disc is missing" {
  expect Missing.of(samples.tracks(["a.mp3|Ada|Tides (Disc 1 of 2)|1/1"])).phrases(true)
    == ["disc 2"]
}

test "a record lacks the gaps on its sides, and a count of what else its total calls for" {
  expect lacks(["A1", "A3"]) == "track A2"
  expect lacks(["B1/5", "B4/5"]) == "tracks B2, B3; tracks of unknown position: 1"
  expect lacks(["A2/4|disc=1", "2/2|disc=2", "E2|disc=4"])
    == "disc 1 track A1; disc 1 tracks of unknown position: 2; disc 2 track 1; disc 4 track E1; disc 3"
}

test "a disc where only some tracks have positions goes by its numbers" {
  expect lacks(["1/3", "A3/3"]) == "tracks 2-3"
}

test "a huge position is one run" {
  huge = "9223372036854775807"
  expect lacks(["A{huge}/{huge}", "B{huge}"])
    == "tracks A1-A9223372036854775806, B1-B9223372036854775806"
}
