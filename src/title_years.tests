import server/scenarios { read_file, write_file }
import ./files
import ./main { on_machine }
import ./record
import ./samples { rows, shelved }
import ./scenes { expect_preview, remembered, shelve }

fn folders(lines: [Text]) -> List<Text> { shelved(lines).map(path => copy files.folder_of(path)) }

test "however a title is written, a track's own year at its end changes nothing" {
  title = each(
    "Tides@",
    "1999@",
    "Tides (Live)@",
    "Tides@ CD2",
    "Tides (Disc 2)@",
    "Tides@ [Mono]",
    "Tides (Mono)@",
    "Tides@ - Remastered",
    "Tides Deluxe Edition@",
  )
  (year, folder) = (each(" (1999)", " [1999]", "(1999)"), each("", "x/", "#/"))
  row = "{folder}a#.mp3|Ada|{title}|#/3|year=1999-05-01"
  with_year: List<Int> = each([2], [1, 3], [1, 2, 3])
  lines = [1, 2, 3].flat_map(
    number => rows(row.replace("@", if with_year.has(number) { year } else { "" }), [number])
  )
  expect shelved(lines) == shelved(rows(row.replace("@", ""), [1, 2, 3]))
}

test "any other year, or one that isn't in brackets at the end, makes a different title" {
  (title, year) = each(
    ("Tides (2005)", "1999"),
    ("Tides (1999)", "2005"),
    ("Tides (1999)", ""),
    ("Tides 1999", "1999"),
    ("Tides (Live 1999)", "1999"),
    ("Tides (1999) Live", "1999"),
  )
  found = folders(
    rows("x/a#.mp3|Ada|Tides|#/4|year=1999", [1, 3])
      + ["x/a4.mp3|Ada|Tides (1999)|4/4|year=1999", "x/b.mp3|Ada|{title}|2/4|year={year}"]
  )
  expect found[..3] == List.filled(3, "Ada/Tides (1999)") and found[3] != found[0]
}

test "a year that's the whole title stays" {
  expect folders(["a.mp3|Ada|(1999)|1|year=1999"]) == ["Ada/(1999)"]
}

test "an album whose tracks all have the year in their title isn't split by one's own year" {
  (artist, year) = (each("Ada", "Bo"), each("", "1990", "1999"))
  title = each("Tides", "Gold")
  lines = rows("x/a#.mp3|Ada|{title} (1999)|#|year=1999", [1, 2, 4])
    + ["x/a3.mp3|{artist}|{title} (1999)|3|year={year}"]
  expect folders(lines) == List.filled(4, "Ada/{title} (1999)")
}

test "a guest stays with the tracks that lose their title's year" {
  expect folders([
    "x/a1.mp3|Ada|Tides|1|year=1999",
    "x/a2.mp3|Ada|Tides (1999)|2|year=1999",
    "x/a3.mp3|Ada|Tides (1999)|3|year=1999",
    "x/a4.mp3|Bo|Tides (1999)|4|year=1990",
  ]) == List.filled(4, "Ada/Tides (1999)")
  expect folders(
    rows("a#.mp3|Ada|Gold (1999)|#|year=1999", [1, 2]) + ["a3.mp3|Bo|Gold (1999)|3|year=1999"]
  ) == List.filled(3, "Ada/Gold (1999)")
}

test "a release keeps the year in its title if its songs have their own, or it has no brackets" {
  expect folders(rows("x/a#.mp3|Artist #|Summer (1993)|#|year=199#", [1, 2, 3]))
    == List.filled(3, "Various Artists/Summer (1993)")
  expect folders(
    rows("a#.mp3|Ada|Live 1999|#|year=1999", [1, 2]) + ["a3.mp3|Ada|Live (1999)|3|year=1999"]
  ) == List.filled(3, "Ada/Live 1999 (1999)")
}

test "releases whose titles have different years stay apart, even in one folder" {
  expect folders(
    rows("x/a#.mp3|Ada|Live (1994)|#|year=1994", [1, 2]) + ["x/b.mp3|Ada|Live (2001)|3|year=2001"]
  ) == ["Ada/Live (1994)", "Ada/Live (1994)", "Ada/Live (2001)"]
}

test "a title from a folder's name loses its year too" {
  lines = rows("Tides (1999)/a#.mp3|Ada||#|year=1999", [1, 2])
  title = each("Tides", "Tides (1999)")
  expect samples.plan_of(lines + ["a3.mp3|Ada|{title}|3|year=1999"]).albums.size == 1
}

test "a bonus disc still finds its set" {
  title =
    each("Tides (1999) (with Bonus Disc)", "Tides + Bonus CD (1999)", "Tides (1999) - Bonus Disc")
  expect samples.plan_of(rows("x/a#.mp3|Ada|{title}|1|disc=#/2|year=1999", [1, 2])).albums.size == 1
}

test "a common title that lost its year still holds a guest or a compilation, beside a namesake" {
  artist = each("Ada", "Artist #")
  lines = rows("a#.mp3|{artist}|Gold (1999)|#|year=1999", [1, 2, 5])
    + ["y/a3.mp3|Bo|Gold (1999)|3|year=1999", "z/b.mp3|Cy|Gold|1|year=1985"]
  expect Set.of(folders(lines)[..4]).size == 1
}

test "another edition or copy with the plain title doesn't split an album that has the year" {
  other = each("y/b#.mp3|Ada|Tides", "x/b#.mp3|Ada|Tides (Mono)")
  lines = rows("x/a#.mp3|Ada|Tides (1999)|#|year=1999", [1, 2])
    + ["x/a3.mp3|Ada|Tides (1999)|3"]
    + rows("{other}|#|year=1999", [1, 2, 3, 4])
  expect samples.plan_of(lines).albums.map(album => album.tracks.size).sorted() == [3, 4]
}

test "a track's own year at the end of its album tag is no part of the title" with scenarios {
  export_text = """
    path,artist,album,title,track,year
    a/1.mp3,Ada,Tides,Song 1,1/3,1999
    a/2.mp3,Ada,Tides (1999),Song 2,2/3,1999
    a/3.mp3,Ada,Tides,Song 3,3/3,1999
    b/1.mp3,Bo,Arcs (1994),Song 1,1/2,1994
    b/2.mp3,Bo,Arcs (1994),Song 2,2/2,1994
    c/1.mp3,Bo,Arcs (2001),Song 1,1/2,2001
    c/2.mp3,Bo,Arcs (2001),Song 2,2/2,2001
    """
  expected = """
    Ada/Tides (1999)/  (album, 3 tracks)
      01 Song 1.mp3  <- a/1.mp3
      02 Song 2.mp3  <- a/2.mp3
      03 Song 3.mp3  <- a/3.mp3

    Bo/Arcs (1994)/  (album, 2 tracks)
      01 Song 1.mp3  <- b/1.mp3
      02 Song 2.mp3  <- b/2.mp3

    Bo/Arcs (2001)/  (album, 2 tracks)
      01 Song 1.mp3  <- c/1.mp3
      02 Song 2.mp3  <- c/2.mp3

    7 tracks in 3 releases. 0 releases are incomplete.
    """
  expect_preview(export_text, expected)
}

test "a late track joins an album that was remembered with a year in its title" with scenarios {
  on_machine(() => {
    _ = shelve(["a.mp3,Ada,Tides (1999),Ebb,1/2,1999"])
    if each(false, true) {
      // An older program kept the year in the title.
      saved = read_file("shelf/{record.file_name}") else panic("expected a record")
      older =
        saved.replace(`"album":"Tides"`, `"album":"Tides (1999)"`).replace(`,"title_year":1999`, "")
      expect not older.contains("title_year")
      write_file("shelf/{record.file_name}", older)
    }

    _ = shelve([
      "b.mp3,Ada,{each("Tides,Flow,2/2,1999", "Tides (1999),Flow,2/2,1999", "Tides (1999),Flow,2/2,")}",
    ])
    expect remembered() == ["Ada/Tides (1999)/01 Ebb.mp3", "Ada/Tides (1999)/02 Flow.mp3"]
  })
}

test "an artist's own track with another year, or none, stays with its album" with scenarios {
  export_text = """
    path,artist,album,title,track,year
    t/1.mp3,Ada,Tides (1999),Surf,1/5,1999
    t/2.mp3,Ada,Tides (1999),Ebb,2/5,1990
    t/3.mp3,Ada,Tides (1999),Flow,3/5,1999
    t/4.mp3,Ada,Tides (1999),Calm,4/5,
    t/5.mp3,Ada,Tides (1999),Dawn,5/5,1999
    """
  expected = """
    Ada/Tides (1999)/  (album, 5 tracks)
      01 Surf.mp3  <- t/1.mp3
      02 Ebb.mp3   <- t/2.mp3
      03 Flow.mp3  <- t/3.mp3
      04 Calm.mp3  <- t/4.mp3
      05 Dawn.mp3  <- t/5.mp3

    5 tracks in 1 release. 0 releases are incomplete.
    """
  expect_preview(export_text, expected)
}
