import server/scenarios
import ./refining
import ./samples { plan_of, rows }
import ./scenes { expect_preview }

fn hinted(lines: [Text]) -> List<Track> { refining.fill_blanks(samples.tracks(lines)) }

fn albums(lines: [Text]) -> List<Text> {
  hinted(lines).map(track => "{track.album.text} {track.edition.label}".trim())
}

test "a disc's folder gives the disc, and the set's folder is the home" {
  (folder, home) = each(("Tides/CD2", "Tides"), ("x/Tides (Disc 2)", "x/Tides"))
  track = hinted(["{folder}/a.mp3|Ada|Tides|1{each("", "|disc=1/1")}"])[0]
  expect (track.home, track.disc, track.disc_total) == (home, 2, none)
}

test "a disc tag that's sure outranks the folder" {
  expect hinted(["CD2/a.mp3|Ada|Tides|1|disc=1/2"])[0].disc == 1
}

test "a folder of mixed albums isn't a disc of a set" {
  expect hinted(["Disc 7/a.mp3|Ada|Tides|1", "Disc 7/b.mp3|Bo|Summer|1"])
    .all(track => track.disc == 1)
}

test "a folder's name gives the edition of the album that it names" {
  folder = "Ada - Tides (Deluxe) [FLAC]"
  expect albums(["{folder}/a.mp3|Ada|Tides|1", "{folder}/b.mp3|Ada|Summer|1"])
    == ["Tides Deluxe", "Summer"]
}

test "a track that lacks a tag takes it from its neighbors, if its number is free" {
  neighbors = rows("x/a#.mp3|Ada|Tides (Deluxe)|#/9", [1, 2])
  album = each("", "Tides")
  expect albums(neighbors + ["x/b.mp3|Ada|{album}|3"])[2] == "Tides Deluxe"
  expect albums(neighbors + ["x/b.mp3|Ada|{album}|{each("2", "", "3/7")}"])[2] == album
}

test "an album with no album tags is named after its folder" {
  expect albums(rows("x/Demos/a#.mp3|Ada||#", [1, 2])) == ["Demos", "Demos"]
  expect albums(rows(each("x/a#.mp3|Artist #||#", "a#.mp3|Ada||#", "x/a#.mp3|Ada||1"), [1, 2]))
    == ["", ""]
}

test "a set's disc isn't taken for a second copy because of one stray in its folder" {
  tracks = hinted(rows("x/CD2/a#.mp3|Ada|Tides|#", [1, 2, 3]) + ["x/CD2/b.mp3|Bo|Summer|1"])
  expect tracks.map(track => "{track.album.text} {track.disc}")
    == ["Tides 2", "Tides 2", "Tides 2", "Summer 1"]
}

test "a track that lacks its edition takes its neighbors', though the folder words it differently" {
  folder = "Tides (Remastered)"
  expect albums(
    rows("{folder}/a#.mp3|Ada|Tides (2009 Remaster)|#", [1, 2]) + ["{folder}/b.mp3|Ada|Tides|3"]
  )[2] == "Tides 2009 Remaster"
}

test "a folder that names the medium isn't a disc of a set" {
  folder = each("Tides [CD] 16-44", "Tides [CD 16bit]", "Tides (2 CD) [24-96]")
  expect hinted(["{folder}/a.mp3|Ada|Tides|1"])[0].disc == 1
}

test "a position is free only on a record" {
  stray = "x/b.mp3|Ada|Tides|B1"
  expect albums(rows("x/a#.mp3|Ada|Tides (Mono)|A#", [1, 2]) + [stray])[2] == "Tides Mono"
  expect albums(rows("x/a#.mp3|Ada|Tides (Mono)|#", [1, 2]) + [stray])[2] == "Tides"
}

test "a folder's words for the sound aren't a disc" with scenarios {
  export_text = """
    path,artist,album,title,track,year
    Tides [CD FLAC]/1.flac,Bo,Tides,Ebb,1/2,2001
    Tides [CD FLAC]/2.flac,Bo,Tides,Flow,2/2,2001
    Tides [CD V0]/1.mp3,Bo,Tides,Ebb,1/2,2001
    Tides [CD V0]/2.mp3,Bo,Tides,Flow,2/2,2001
    Arcs (CD - V2)/1.mp3,Cy,Arcs,Bow,1/1,2002
    Ink/CD I/1.mp3,Di,Ink,Blot,1/1,2003
    Ink/CD II/1.mp3,Di,Ink,Nib,1/1,2003
    Moss [CD 44.1kHz]/1.flac,Ed,Moss,Fern,1/1,2004
    """
  expected = """
    Bo/Tides (2001)/  (album, 2 tracks)
      01 Ebb.flac   <- Tides [CD FLAC]/1.flac
      02 Flow.flac  <- Tides [CD FLAC]/2.flac

    Bo/Tides (2001) [MP3]/  (album, 2 tracks)
      01 Ebb.mp3   <- Tides [CD V0]/1.mp3
      02 Flow.mp3  <- Tides [CD V0]/2.mp3

    Cy/Arcs (2002)/  (album, 1 track)
      01 Bow.mp3  <- Arcs (CD - V2)/1.mp3

    Di/Ink (2003)/  (album, 2 discs, 2 tracks)
      1-01 Blot.mp3  <- Ink/CD I/1.mp3
      2-01 Nib.mp3   <- Ink/CD II/1.mp3

    Ed/Moss (2004)/  (album, 1 track)
      01 Fern.flac  <- Moss [CD 44.1kHz]/1.flac

    8 tracks in 5 releases. 0 releases are incomplete.
    """
  expect_preview(export_text, expected)
}

test "a set in its own folders stays whole, whatever they're called and whatever else is in them" {
  home = each("x", "Tides", "Tides (Remastered)", "Ada - Tides [Deluxe]")
  odd_album = each("Tides (2009 Remaster)", "Tides", "Tidse (2009 Remaster)", "")
  strays = each(0..=2)
  var set = List<Text>(), others = List<Text>()
  for disc in 1..=2 {
    set.append(rows("{home}/CD{disc}/#.mp3|Ada|Tides (2009 Remaster)|#", [1, 2, 3, 4]))
    set.push("{home}/CD{disc}/5.mp3|Ada|{odd_album}|5")
    if disc > 2 - strays { others.push("{home}/CD{disc}/b.mp3|Bo|Gold|{disc}") }
  }

  albums = plan_of(set + others).albums
  expect albums[0].tracks.map(file => file.from) == set.map(line => copy line.cut('|').0)
  expect albums[1..].all(album => album.label.disc_count == 1)
}
