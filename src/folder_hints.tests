import ./samples { rows }

fn hinted(lines: [Text]) -> List<Track> { apply(samples.tracks(lines)) }

fn albums(lines: [Text]) -> List<Text> {
  hinted(lines).map(track => "{track.album.text} {track.edition.label}".trim())
}

test "a disc's folder gives the disc, and the set's folder is the home" {
  (folder, home) = each(("Tides/CD2", "Tides"), ("x/Tides (Disc 2)", "x/Tides"))
  track = hinted(["{folder}/a.mp3|Ada|Tides|1{each("", "|disc=1/1")}"])[0]
  expect (track.home, track.disc, track.disc_total) == (home, 2, none)
}

test "a disc tag that's sure outranks the folder" {
  expect hinted(["CD2/a.mp3|Ada|Tides|1|disc=1/2"])[0].disc == 1
}

test "a folder of mixed albums isn't a disc of a set" {
  expect hinted(["Disc 7/a.mp3|Ada|Tides|1", "Disc 7/b.mp3|Bo|Summer|1"])
    .all(track => track.disc == 1)
}

test "a folder's name gives the edition of the album that it names" {
  folder = "Ada - Tides (Deluxe) [FLAC]"
  expect albums(["{folder}/a.mp3|Ada|Tides|1", "{folder}/b.mp3|Ada|Summer|1"])
    == ["Tides Deluxe", "Summer"]
}

test "a track that lacks a tag takes it from its neighbors, if its number is free" {
  neighbors = rows("x/a#.mp3|Ada|Tides (Deluxe)|#/9", [1, 2])
  album = each("", "Tides")
  expect albums(neighbors + ["x/b.mp3|Ada|{album}|3"])[2] == "Tides Deluxe"
  expect albums(neighbors + ["x/b.mp3|Ada|{album}|{each("2", "", "3/7")}"])[2] == album
}

test "an album with no album tags is named after its folder" {
  expect albums(rows("x/Demos/a#.mp3|Ada||#", [1, 2])) == ["Demos", "Demos"]
  expect albums(rows(each("x/a#.mp3|Artist #||#", "a#.mp3|Ada||#", "x/a#.mp3|Ada||1"), [1, 2]))
    == ["", ""]
}

test "a set's disc isn't taken for a second copy because of one stray in its folder" {
  tracks = hinted(rows("x/CD2/a#.mp3|Ada|Tides|#", [1, 2, 3]) + ["x/CD2/b.mp3|Bo|Summer|1"])
  expect tracks.map(track => "{track.album.text} {track.disc}")
    == ["Tides 2", "Tides 2", "Tides 2", "Summer 1"]
}

test "a track that lacks its edition takes its neighbors', though the folder words it differently" {
  folder = "Tides (Remastered)"
  expect albums(
    rows("{folder}/a#.mp3|Ada|Tides (2009 Remaster)|#", [1, 2]) + ["{folder}/b.mp3|Ada|Tides|3"]
  )[2] == "Tides 2009 Remaster"
}

test "a folder that names the medium isn't a disc of a set" {
  folder = each("Tides [CD] 16-44", "Tides [CD 16bit]", "Tides (2 CD) [24-96]")
  expect hinted(["{folder}/a.mp3|Ada|Tides|1"])[0].disc == 1
}

test "a position is free only on a record" {
  stray = "x/b.mp3|Ada|Tides|B1"
  expect albums(rows("x/a#.mp3|Ada|Tides (Mono)|A#", [1, 2]) + [stray])[2] == "Tides Mono"
  expect albums(rows("x/a#.mp3|Ada|Tides (Mono)|#", [1, 2]) + [stray])[2] == "Tides"
}
